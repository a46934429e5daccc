808 new 0xb6e0 config @ main.c:4
808 new 0xfc10 log_lock @ main.c:5
808 spawn 962 loader @ main.c:7
808 spawn 858 client @ main.c:8
962 lock 0xfc10 @ loader.c:11
962 unlock 0xfc10 @ loader.c:13
858 lock 0xfc10 @ client.c:31
962 write 0xb6e0 @ loader.c:20
858 unlock 0xfc10 @ client.c:33
858 read 0xb6e0 @ client.c:40
808 join 962 @ main.c:9
808 join 858 @ main.c:10
pass
