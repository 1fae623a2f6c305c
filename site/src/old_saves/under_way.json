{"almanac_seed":330359800,"shuffle_seed":788639468,"moves":["turn","accept","turn","umbrella","turn","accept","turn","umbrella","turn","umbrella","turn","accept","turn","accept","turn","umbrella","turn","umbrella","turn","umbrella","turn"]}