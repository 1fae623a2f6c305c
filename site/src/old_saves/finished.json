{"almanac_seed":326,"shuffle_seed":10113,"moves":["turn","umbrella","turn","accept","turn","accept","turn","umbrella","turn","accept","turn","umbrella","turn","umbrella","turn","accept","turn","umbrella","turn","umbrella","turn","umbrella","turn","accept","turn","umbrella","turn","umbrella","turn","accept","turn","accept","turn","accept","turn","umbrella","turn","accept","turn","umbrella","turn","accept","turn","accept","turn","accept","turn","umbrella","turn","accept","turn","umbrella","turn","umbrella","turn","accept","turn"]}