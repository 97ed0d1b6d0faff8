
938093755 18828 31 2 9362
