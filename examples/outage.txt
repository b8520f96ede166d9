# Nothing can be decided while most acceptors are down, so the goods stay held until one is back.
item milk 4
courier ana 1

at 0ms crash acceptor-1
at 0ms crash acceptor-2
at 0ms order alice: 2 milk, courier ana
at 5s restart acceptor-2
