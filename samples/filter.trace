# A small benchmark. Each pass runs two pages of input through a table, and keeps counts on the stack.

R 0x10000000,4096
R 0x601000,2048
W 0x20000000,4096
W 0x7ffe0000,256
R 0x10001000,4096
R 0x601000,2048
W 0x20001000,4096
W 0x7ffe0000,256

R 0x10000000,4096
R 0x601000,2048
W 0x20000000,4096
W 0x7ffe0000,256
R 0x10001000,4096
R 0x601000,2048
W 0x20001000,4096
W 0x7ffe0000,256

R 0x10000000,4096
R 0x601000,2048
W 0x20000000,4096
W 0x7ffe0000,256
R 0x10001000,4096
R 0x601000,2048
W 0x20001000,4096
W 0x7ffe0000,256

R 0x10000000,4096
R 0x601000,2048
W 0x20000000,4096
W 0x7ffe0000,256
R 0x10001000,4096
R 0x601000,2048
W 0x20001000,4096
W 0x7ffe0000,256

R 0x10000000,4096
R 0x601000,2048
W 0x20000000,4096
W 0x7ffe0000,256
R 0x10001000,4096
R 0x601000,2048
W 0x20001000,4096
W 0x7ffe0000,256

R 0x10000000,4096
R 0x601000,2048
W 0x20000000,4096
W 0x7ffe0000,256
R 0x10001000,4096
R 0x601000,2048
W 0x20001000,4096
W 0x7ffe0000,256

R 0x10000000,4096
R 0x601000,2048
W 0x20000000,4096
W 0x7ffe0000,256
R 0x10001000,4096
R 0x601000,2048
W 0x20001000,4096
W 0x7ffe0000,256

R 0x10000000,4096
R 0x601000,2048
W 0x20000000,4096
W 0x7ffe0000,256
R 0x10001000,4096
R 0x601000,2048
W 0x20001000,4096
W 0x7ffe0000,256

R 0x10000000,4096
R 0x601000,2048
W 0x20000000,4096
W 0x7ffe0000,256
R 0x10001000,4096
R 0x601000,2048
W 0x20001000,4096
W 0x7ffe0000,256

R 0x10000000,4096
R 0x601000,2048
W 0x20000000,4096
W 0x7ffe0000,256
R 0x10001000,4096
R 0x601000,2048
W 0x20001000,4096
W 0x7ffe0000,256
