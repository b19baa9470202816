@Head:Snow Can't Stop the '27 Rams
SPRINGFIELD -- The Rams beat Decatur 61-58 on Jan. 7, their best start since the '90s.
"We had 12" of snow and no bus," Coach Ruiz said. "The players' parents drove 40 miles.
"My 6'8" center told me, 'Coach, it's like <i>Hoosiers</i>--we can't lose.'
"So we let 'em run."
The band played "Route 66" as Ald. Washington-Kowalczyk and Mr. Lee left at 9:30 p.m.
For tickets, call (217) 555-0147 or see <a href="/t?s='27">example.com/rams--tickets</a>.
-30-
The mayor called the 5-2 vote "a mistake.
###
"This story is fine," she said.
