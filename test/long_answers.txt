6fba00bd4d732bf518635d1e28e5292c8db6ee4c26285fe43d5ae9d104655cd9 pi
e8a5b2b6a18988ffd6a43e46022e1dbbacf8bb6602b986925ebe274a90e8d5b1 1 / pi
91797141284a2ea511f1dce5dde6a049898c1514f7da6ec8ef4b1e34b0f57bd1 sqrt(pi)
ec3d6f391e559c2137c92f3c7eb90831b0da7fca0f7b36bb174727b57894bc63 exp(sqrt(2))
00fe6c2d7b509360f894a91bad6c40f58fa8d23572816e224be0729651c315a3 exp(-pi * sqrt(163))
e5b66c7ffd81250c231f4539428fd41f9b8c3cd62af631fdb4284d1294589ff9 ln(pi)
815d3121266af084eacc14d9cd3b913e3168718633e1549c334bb11fb09daf3e ln(11 / 13)
3c3e2f8e543c31c160a6c7902a2b6b918ef4f50e8b77db2e801878b257419f87 sin(sqrt(2))
55ba4ff756df56c8ff9970492e7e0e58d1fd82d2b0b87717db19cc4d0408c15e cos(10^40)
0b79e388c16f10d162d7e96cea5a6cfa697993315f2a3c19024784cc767569a9 sin(pi / 10^30)
4a1c3eb0aa14bcc465782866def8958788366fe8aa058dd9e43e428cb7d3f2c6 atan(-sqrt(5))
6fe5c33e75e6db005a13f94c20ba1f00baa6ebeaec22283ca212eabe81c6d5da asin(1 / pi)
1e8533d577345bc2a6dd4c0f1f42bab7003752eb9128c3ca1ba23a99bf4ea02d acos(2/3)
d604ace9531f2c63af086cf04c9952ca4d033a7506ef7b8b9a9063d3527fa3a8 pi^sqrt(2)
e810dbb99e86a8f1a5ccd591c3e704de4987b4d28ca21e8633065e966dcbd1d9 e
1b3f4c21194b4c4288d124e5f85cb0af1c6e2a4140acd4558afd67fedd83041e exp(16777215 / 16777213)
4cc2f1b594edc452216f5adcff3a44e9393a9e2f01c753e5485c4157cb8c6606 tan(0.7)
709fddd8df024d65a2f9f6435d0c8b2eaf853fa280bb4d6bc16d30556e355b20 sin(-100)
7d66ffa0215f0732bc486f4476b412a42536a071546a86340846442c0bee61c5 sin(37 * deg)
06c7a1ea525bbec22d6631770bd3d01c198348a8f89a2ffae175d54d566f9ee7 cos(pi / 16777215)
52927fd9bbd246b3fe0168d3fdf7b0cc22c5fc8f1e497b77fc64209a8ad6f5c4 log(5, 3)
6d03215462ead256a87b5b608a1fd4e2b6784ede5a43b69203618801fdb43809 ln(14 / 15)
f12449ef5d91de21104d3fcea929fc1b2c99551c60fcb34462c635423ca8fed7 2^0.3
39e11d5e5aa79f45f0c183eed677d689ab07ccfe1321f4c7bc136c2ed76c0530 cbrt(pi)^-7
2bc2a09f7d7b3e8970565bfb6cb5d471228f49f22ecf5d2ab3bfcc12a82b458c 1 / 97
64df2ae018d0e3a2dfd03b6989763bc4d92c7b184d6dcf9788558c0669437280 -(22/7)^50 / 3^100
