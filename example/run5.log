216 new 0xee50 config @ main.c:4
216 new 0x4f10 log_lock @ main.c:5
216 spawn 481 loader @ main.c:7
216 spawn 581 client @ main.c:8
481 lock 0x4f10 @ loader.c:11
481 unlock 0x4f10 @ loader.c:13
581 lock 0x4f10 @ client.c:31
581 unlock 0x4f10 @ client.c:33
481 write 0xee50 @ loader.c:20
581 read 0xee50 @ client.c:40
216 join 481 @ main.c:9
216 join 581 @ main.c:10
pass
