{"summers":[{"number":1,"hearts":30,"failed_crops":1,"storm":"The Downpour of 26 July","storm_units":4,"against":"Ann, 30","id":"5800a74ef59c43ebd738df862dd47b05487017be65818c5e1e"}]}