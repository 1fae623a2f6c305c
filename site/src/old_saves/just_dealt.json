{"almanac_seed":768558466,"shuffle_seed":502357205,"moves":[]}