490 new 0xa2e0 config @ main.c:4
490 new 0x4fd0 log_lock @ main.c:5
490 spawn 657 loader @ main.c:7
490 spawn 205 client @ main.c:8
657 lock 0x4fd0 @ loader.c:11
657 unlock 0x4fd0 @ loader.c:13
205 lock 0x4fd0 @ client.c:31
205 unlock 0x4fd0 @ client.c:33
205 read 0xa2e0 @ client.c:40
fail config.port is 0
657 write 0xa2e0 @ loader.c:20
