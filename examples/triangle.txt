# Question 1: a triangle
a = sqrt(8^2 + 11^2 - 2*8*11*cos(37*deg))
B = asin(8*sin(37*deg)/a)/deg to 1 dp

q2 = 5/6 - 3/8  # no calculator
