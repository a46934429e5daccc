738 new 0x6bc0 config @ main.c:4
738 new 0xdb90 log_lock @ main.c:5
738 spawn 362 loader @ main.c:7
738 spawn 860 client @ main.c:8
362 lock 0xdb90 @ loader.c:11
362 unlock 0xdb90 @ loader.c:13
362 write 0x6bc0 @ loader.c:20
860 lock 0xdb90 @ client.c:31
860 unlock 0xdb90 @ client.c:33
860 read 0x6bc0 @ client.c:40
738 join 362 @ main.c:9
738 join 860 @ main.c:10
pass
