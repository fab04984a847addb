
90525030 25162 19 3 14510
