# Two customers want the same milk, and the first coordinator dies before it decides either order.
item milk 3
courier ana 2

at 0ms order alice: 2 milk, courier ana
at 5ms order bob: 2 milk, courier ana
at 18ms crash coordinator-1
