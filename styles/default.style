# The built-in style sheet. A paper's own sheet starts from these settings.

# The most characters that a nonbreaking space may join into one run.
column = 30

# What goes between the figures of a score or a range: en-dash or hyphen.
scores = en-dash

# The spaces around an em dash: as-typed, spaced or closed.
dashes = as-typed

# What parts a single and a double quote mark that are side by side: as-typed or thin.
quotes = as-typed

# A title is kept with the name after it.
titles = Mr. Mrs. Ms. Mx. Dr. Prof. Rev. Msgr. St.
titles += Gov. Sen. Rep. Gen. Col. Maj. Capt. Lt. Sgt. Cpl. Pvt. Adm. Cmdr. Det.
titles += President Mayor Judge Justice Officer Pope Rabbi Imam

# A unit is kept with the figure before it.
units = percent % cents million billion trillion a.m. p.m. degrees °F °C
units += inch inches in. foot feet ft yard yards mile miles mph acre acres
units += ounce ounces oz pound pounds lb lbs ton tons gallon gallons
units += mm cm m km meters kilometers mg g kg ml liters kW MW kWh MB GB
units += seconds minutes hours

# A label is kept with the figure after it.
labels = No. Nos. Route Interstate Jan. Feb. March April May June July Aug. Sept. Oct. Nov. Dec.

# A hyphen between two of these marks a range.
calendar = Monday Tuesday Wednesday Thursday Friday Saturday Sunday
calendar += Mon. Tue. Tues. Wed. Thu. Thurs. Fri. Sat. Sun.
calendar += January February March April May June July August September October November December
calendar += Jan. Feb. Aug. Sept. Oct. Nov. Dec.
