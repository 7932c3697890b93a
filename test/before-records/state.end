
49901044 4346 10 2 1397
