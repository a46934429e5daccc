643 new 0x8730 config @ main.c:4
643 new 0xd6a0 log_lock @ main.c:5
643 spawn 130 loader @ main.c:7
643 spawn 961 client @ main.c:8
961 lock 0xd6a0 @ client.c:31
961 unlock 0xd6a0 @ client.c:33
130 lock 0xd6a0 @ loader.c:11
130 unlock 0xd6a0 @ loader.c:13
130 write 0x8730 @ loader.c:20
961 read 0x8730 @ client.c:40
643 join 130 @ main.c:9
643 join 961 @ main.c:10
pass
