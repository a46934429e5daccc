356 new 0xf6a0 config @ main.c:4
356 new 0x3820 log_lock @ main.c:5
356 spawn 765 loader @ main.c:7
356 spawn 154 client @ main.c:8
154 lock 0x3820 @ client.c:31
154 unlock 0x3820 @ client.c:33
154 read 0xf6a0 @ client.c:40
fail config.port is 0
765 lock 0x3820 @ loader.c:11
765 unlock 0x3820 @ loader.c:13
765 write 0xf6a0 @ loader.c:20
