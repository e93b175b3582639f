1/3 + 2/7
(3/4 - 1/6) * 5/9
22/7 - 3.14
(1 + 1/2 + 1/3 + 1/4) / (5 - 2/11)
0.125 * 17 / 97
355/113
sqrt(2)
sqrt(3) + sqrt(5)
(1 + sqrt(5)) / 2
cbrt(7)
root(10, 5) - 1/3
sqrt(2 + sqrt(3)) / cbrt(2.5)
2^0.3
1.05^30
(2/3)^(3/4)
2^sqrt(2)
pi^e
(1 + sqrt(2))^7
e
exp(0.5) - 1
exp(-2/3) * 5
exp(pi * sqrt(163))
(exp(2) - exp(-2)) / 2
exp(sqrt(2))
ln(2)
log(7)
ln(3.5) + ln(2/7) / 3
log(5, 3)
ln(1 + sqrt(2))
ln(pi) / ln(10)
sin(1)
cos(20 * deg)
tan(0.7)
sin(37 * deg) * cos(12 * deg) + 1/2
atan(1/3)
asin(0.3) / deg
acos(2/3)
sin(1)^2 + cos(1)^2
exp(ln(2))
ln(8) / ln(2)
(1 + sqrt(2)) * (1 - sqrt(2))
