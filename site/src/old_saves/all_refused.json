{"almanac_seed":307,"shuffle_seed":9524,"moves":["turn","umbrella","turn","umbrella","turn","umbrella","turn","umbrella","turn","umbrella","turn","umbrella","turn","umbrella","turn","umbrella","turn","umbrella","turn","umbrella","turn","umbrella","turn","umbrella","turn","umbrella","turn","umbrella","turn","umbrella","turn","umbrella","turn","umbrella","turn","umbrella","turn","umbrella","turn","umbrella","turn","umbrella","turn","umbrella","turn","umbrella","turn","umbrella","turn","umbrella","turn","umbrella","turn","umbrella","turn","umbrella"]}