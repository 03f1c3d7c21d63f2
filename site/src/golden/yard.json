{"units":"imperial","thresholds":{"own":[["core_warm",4050],["core_working",4950],["core_too_hot",6300],["core_fire",7200],["edge_warm",2250],["edge_hot",4950],["edge_fire",7200],["usual_height",15000],["tall",33750],["active",10],["aged",100],["breathing",50],["like_air",180],["neutral",60],["alkali",85]]},"windrows":[{"id":1,"name":"Row 1","contents":"Yard trimmings","row":{"stretches":[{"span":{"from":0,"to":500000},"notes":{"answers":[],"skipped":["smell"],"jars":[]}}],"turns":[]}},{"id":2,"name":"Row 2","contents":"Grass and manure","row":{"stretches":[{"span":{"from":0,"to":625000},"notes":{"answers":[["smell",{"reading":{"seen":"ammonia"},"at":"2027-03-01T08:00:00.000252Z"}],["vapor",{"reading":{"seen":"steady_steam"},"at":"2027-03-01T08:00:00.000252Z"}],["core",{"reading":{"measured":["core",6480]},"at":"2027-03-01T08:00:00.000252Z"}],["edge",{"reading":{"measured":["edge",5220]},"at":"2027-03-01T08:00:00.000252Z"}],["height",{"reading":{"measured":["height",30000]},"at":"2027-03-01T08:00:00.000252Z"}]],"skipped":[],"jars":[]}}],"turns":[]}},{"id":3,"name":"Row 3","contents":"Leaves and food","row":{"stretches":[{"span":{"from":0,"to":312500},"notes":{"answers":[["smell",{"reading":{"seen":"rotten_eggs"},"at":"2027-03-01T07:00:00.000252Z"}],["crust",{"reading":{"seen":"slimy_skin"},"at":"2027-03-01T07:00:00.000252Z"}],["seepage",{"reading":{"seen":"dark_seepage"},"at":"2027-03-01T07:00:00.000252Z"}],["life",{"reading":{"seen":"flies"},"at":"2027-03-01T07:00:00.000252Z"}],["core",{"reading":{"measured":["core",3420]},"at":"2027-03-01T07:00:00.000252Z"}],["edge",{"reading":{"measured":["edge",2430]},"at":"2027-03-01T07:00:00.000252Z"}],["height",{"reading":{"measured":["height",21250]},"at":"2027-03-01T07:00:00.000252Z"}]],"skipped":[],"jars":[]}},{"span":{"from":312500,"to":750000},"notes":{"answers":[["crust",{"reading":{"seen":"dusty_skin"},"at":"2027-03-01T07:00:00.000252Z"}],["life",{"reading":{"seen":"ants"},"at":"2027-03-01T07:00:00.000252Z"}],["core",{"reading":{"measured":["core",2610]},"at":"2027-03-01T07:00:00.000252Z"}],["height",{"reading":{"measured":["height",23750]},"at":"2027-03-01T07:00:00.000252Z"}]],"skipped":[],"jars":[]}}],"turns":[]}},{"id":4,"name":"Row 4","contents":"Apple pomace","row":{"stretches":[{"span":{"from":0,"to":375000},"notes":{"answers":[["crust",{"reading":{"seen":"loose_skin"},"at":"2027-03-01T08:00:00.000252Z"}],["core",{"reading":{"measured":["core",5130]},"at":"2027-03-01T08:00:00.000252Z"}],["edge",{"reading":{"measured":["edge",2970]},"at":"2027-03-01T08:00:00.000252Z"}]],"skipped":[],"jars":[]}}],"turns":[{"at":"2027-02-28T15:00:00.000252Z","thresholds":{"own":[]},"stretches":[{"span":{"from":0,"to":375000},"notes":{"answers":[["smell",{"reading":{"seen":"vinegar"},"at":"2027-02-28T13:00:00.000252Z"}],["life",{"reading":{"seen":"flies"},"at":"2027-02-28T13:00:00.000252Z"}],["squeeze",{"reading":{"seen":"drips"},"at":"2027-02-28T13:00:00.000252Z"}],["texture",{"reading":{"seen":"paste"},"at":"2027-02-28T13:00:00.000252Z"}],["core",{"reading":{"measured":["core",3690]},"at":"2027-02-28T13:00:00.000252Z"}]],"skipped":[],"jars":[["jar_smell","2027-02-28T14:00:00.000252Z"]]}}]}]}},{"id":5,"name":"Row 5","contents":"Last spring's mix","row":{"stretches":[{"span":{"from":0,"to":437500},"notes":{"answers":[["smell",{"reading":{"seen":"earthy"},"at":"2027-03-01T06:00:00.000252Z"}],["crust",{"reading":{"seen":"loose_skin"},"at":"2027-03-01T06:00:00.000252Z"}],["seepage",{"reading":{"seen":"no_seepage"},"at":"2027-03-01T06:00:00.000252Z"}],["life",{"reading":{"seen":"worms"},"at":"2027-03-01T06:00:00.000252Z"}],["squeeze",{"reading":{"seen":"sponge"},"at":"2027-03-01T06:00:00.000252Z"}],["texture",{"reading":{"seen":"crumbs"},"at":"2027-03-01T06:00:00.000252Z"}],["weather",{"reading":{"seen":"mild"},"at":"2027-03-01T06:00:00.000252Z"}],["core",{"reading":{"measured":["core",2160]},"at":"2027-03-01T06:00:00.000252Z"}],["edge",{"reading":{"measured":["edge",1530]},"at":"2027-03-01T06:00:00.000252Z"}],["height",{"reading":{"measured":["height",16250]},"at":"2027-03-01T06:00:00.000252Z"}],["age",{"reading":{"measured":["age",340]},"at":"2027-03-01T06:00:00.000252Z"}]],"skipped":[],"jars":[]}}],"turns":[]}}],"next_id":6}
