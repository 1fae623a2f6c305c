{"almanac_seed":326,"shuffle_seed":10113,"moves":["turn","accept","turn","accept","turn","accept","turn","accept","turn","accept","turn","accept","turn","accept","turn","accept","turn","accept","turn","accept","turn","accept","turn","accept","turn","accept","turn","accept","turn","accept","turn","accept","turn","accept","turn","accept","turn","accept","turn","accept","turn","accept","turn","accept","turn","accept","turn","accept","turn","accept","turn","accept","turn","accept","turn","accept","turn"],"friend":{"name":"Ann","plan":["A","A","A","A","A","A","A","A","A","A","A","A","A","A","A","A","A","A","A","A","A","A","A","A","A","A","A","A"]},"to_file":[{"almanac_seed":326,"shuffle_seed":10113,"moves":["turn","accept","turn","accept","turn","accept","turn","accept","turn","accept","turn","accept","turn","accept","turn","accept","turn","accept","turn","accept","turn","accept","turn","accept","turn","accept","turn","accept","turn","accept","turn","accept","turn","accept","turn","accept","turn","accept","turn","accept","turn","accept","turn","accept","turn","accept","turn","accept","turn","accept","turn","accept","turn","accept","turn","accept","turn"],"friend":{"name":"Ann","plan":["A","A","A","A","A","A","A","A","A","A","A","A","A","A","A","A","A","A","A","A","A","A","A","A","A","A","A","A"]}}]}