# The Courier's style sheet. It lists only what differs from styles/default.style.
column = 22
titles += Ald. Supt. Coach
units += points
labels += Ward
