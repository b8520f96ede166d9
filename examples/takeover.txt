# The first coordinator dies in the middle of two orders, and never comes back.
item milk 4
item bread 2
courier ana 1
courier ben 1
coupon SAVE5 1

# All three services get to vote on alice's order, but the promotion service never hears of bob's.
at 0ms order alice: 2 milk, courier ana
at 5ms order bob: 2 milk, 1 bread, courier ben, coupon SAVE5
at 18ms crash coordinator-1
at 22ms cut coordinator-1 promotion

# carol can have what bob's order was holding.
at 1s order carol via coordinator-2: 2 milk, courier ben, coupon SAVE5
