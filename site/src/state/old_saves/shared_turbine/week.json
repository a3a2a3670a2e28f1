{"plan":{"jobs":[{"id":1,"title":"Bolt torque check","turbine":"a1","skill":"mechanical","minutes":180,"fault":"running"},{"id":2,"title":"Converter fault","turbine":"a2","skill":"high_voltage","minutes":240,"fault":"stopped"},{"id":3,"title":"Annual service","turbine":"a3","skill":"mechanical","minutes":660,"fault":"running"},{"id":4,"title":"Gear oil change","turbine":"a4","skill":"gearbox","minutes":180,"fault":"running"},{"id":5,"title":"Pitch ram leak","turbine":"b1","skill":"hydraulics","minutes":300,"fault":"derated"},{"id":6,"title":"Switchgear trip","turbine":"b2","skill":"high_voltage","minutes":180,"fault":"stopped"},{"id":7,"title":"Gearbox inspection","turbine":"b3","skill":"gearbox","minutes":300,"fault":"derated"},{"id":8,"title":"Lightning check","turbine":"b4","skill":"rope_access","minutes":180,"fault":"running"},{"id":9,"title":"Transformer test","turbine":"c1","skill":"high_voltage","minutes":210,"fault":"running"},{"id":10,"title":"Blade repair","turbine":"c2","skill":"rope_access","minutes":540,"fault":"derated"},{"id":11,"title":"Cooling pump swap","turbine":"c3","skill":"mechanical","minutes":270,"fault":"derated"},{"id":12,"title":"Yaw brake leak","turbine":"c4","skill":"hydraulics","minutes":210,"fault":"stopped"},{"id":13,"title":"Cable test","turbine":"c2","skill":"high_voltage","minutes":180,"fault":"running"}],"visits":[{"id":1,"job":{"id":2,"title":"Converter fault","turbine":"a2","skill":"high_voltage","minutes":240,"fault":"stopped"},"day":"monday","hours":{"from":480,"to":720},"team":"bravo","drop_boat":"kittiwake","pickup_boat":"kittiwake"},{"id":2,"job":{"id":3,"title":"Annual service","turbine":"a3","skill":"mechanical","minutes":660,"fault":"running"},"day":"monday","hours":{"from":510,"to":820},"team":"charlie","drop_boat":"kittiwake","pickup_boat":"kittiwake"},{"id":3,"job":{"id":5,"title":"Pitch ram leak","turbine":"b1","skill":"hydraulics","minutes":300,"fault":"derated"},"day":"monday","hours":{"from":540,"to":840},"team":"delta","drop_boat":"fulmar","pickup_boat":"fulmar"},{"id":4,"job":{"id":3,"title":"Annual service","turbine":"a3","skill":"mechanical","minutes":660,"fault":"running"},"day":"tuesday","hours":{"from":465,"to":815},"team":"charlie","drop_boat":"kittiwake","pickup_boat":"kittiwake"},{"id":5,"job":{"id":7,"title":"Gearbox inspection","turbine":"b3","skill":"gearbox","minutes":300,"fault":"derated"},"day":"tuesday","hours":{"from":510,"to":750},"team":"alpha","drop_boat":"kittiwake","pickup_boat":"kittiwake"},{"id":6,"job":{"id":9,"title":"Transformer test","turbine":"c1","skill":"high_voltage","minutes":210,"fault":"running"},"day":"tuesday","hours":{"from":510,"to":720},"team":"bravo","drop_boat":"fulmar","pickup_boat":"fulmar"},{"id":7,"job":{"id":12,"title":"Yaw brake leak","turbine":"c4","skill":"hydraulics","minutes":210,"fault":"stopped"},"day":"tuesday","hours":{"from":540,"to":750},"team":"delta","drop_boat":"fulmar","pickup_boat":"fulmar"},{"id":8,"job":{"id":11,"title":"Cooling pump swap","turbine":"c3","skill":"mechanical","minutes":270,"fault":"derated"},"day":"tuesday","hours":{"from":795,"to":1065},"team":"delta","drop_boat":"fulmar","pickup_boat":"fulmar"},{"id":10,"job":{"id":10,"title":"Blade repair","turbine":"c2","skill":"rope_access","minutes":540,"fault":"derated"},"day":"thursday","hours":{"from":510,"to":870},"team":"charlie","drop_boat":"fulmar","pickup_boat":"fulmar"},{"id":11,"job":{"id":13,"title":"Cable test","turbine":"c2","skill":"high_voltage","minutes":180,"fault":"running"},"day":"thursday","hours":{"from":720,"to":900},"team":"bravo","drop_boat":"kittiwake","pickup_boat":"kittiwake"}],"rosters":[{"teams":["alpha","alpha","alpha","bravo","bravo","bravo","charlie","charlie","charlie","delta","delta","delta"]},{"teams":["alpha","alpha","alpha","bravo","bravo","bravo","charlie","charlie","charlie","delta","delta","delta"]},{"teams":["alpha","alpha","alpha","bravo","bravo","bravo","charlie","charlie","charlie","delta","delta","delta"]},{"teams":["alpha","alpha","alpha","bravo","bravo","bravo","charlie","charlie","charlie","delta","delta","delta"]},{"teams":["alpha","alpha","alpha","bravo","bravo","bravo","charlie","charlie","charlie","delta","delta","delta"]},{"teams":["alpha","alpha","alpha","bravo","bravo","bravo","charlie","charlie","charlie","delta","delta","delta"]},{"teams":["alpha","alpha","alpha","bravo","bravo","bravo","charlie","charlie","charlie","delta","delta","delta"]}]},"forecast":{"source":"Sunday 06:00 bulletin","hours_early":0,"readings":[{"waves":70,"wind":54},{"waves":74,"wind":59},{"waves":77,"wind":63},{"waves":80,"wind":63},{"waves":82,"wind":62},{"waves":82,"wind":62},{"waves":82,"wind":64},{"waves":82,"wind":68},{"waves":83,"wind":74},{"waves":84,"wind":78},{"waves":86,"wind":80},{"waves":89,"wind":80},{"waves":92,"wind":78},{"waves":95,"wind":77},{"waves":97,"wind":79},{"waves":99,"wind":82},{"waves":99,"wind":86},{"waves":98,"wind":87},{"waves":95,"wind":85},{"waves":92,"wind":81},{"waves":90,"wind":77},{"waves":87,"wind":74},{"waves":86,"wind":74},{"waves":85,"wind":76},{"waves":85,"wind":76},{"waves":85,"wind":74},{"waves":85,"wind":69},{"waves":84,"wind":64},{"waves":82,"wind":59},{"waves":79,"wind":57},{"waves":77,"wind":58},{"waves":76,"wind":61},{"waves":77,"wind":64},{"waves":80,"wind":65},{"waves":86,"wind":66},{"waves":94,"wind":67},{"waves":105,"wind":72},{"waves":117,"wind":79},{"waves":130,"wind":90},{"waves":144,"wind":100},{"waves":157,"wind":109},{"waves":169,"wind":115},{"waves":180,"wind":120},{"waves":190,"wind":125},{"waves":200,"wind":133},{"waves":210,"wind":143},{"waves":220,"wind":153},{"waves":230,"wind":162},{"waves":240,"wind":167},{"waves":250,"wind":169},{"waves":258,"wind":170},{"waves":264,"wind":171},{"waves":268,"wind":174},{"waves":269,"wind":178},{"waves":267,"wind":180},{"waves":262,"wind":179},{"waves":255,"wind":175},{"waves":247,"wind":168},{"waves":239,"wind":160},{"waves":230,"wind":154},{"waves":221,"wind":149},{"waves":212,"wind":146},{"waves":203,"wind":141},{"waves":192,"wind":133},{"waves":181,"wind":122},{"waves":169,"wind":111},{"waves":156,"wind":101},{"waves":142,"wind":94},{"waves":128,"wind":89},{"waves":114,"wind":84},{"waves":102,"wind":79},{"waves":92,"wind":71},{"waves":84,"wind":62},{"waves":78,"wind":54},{"waves":74,"wind":50},{"waves":71,"wind":48},{"waves":70,"wind":50},{"waves":69,"wind":52},{"waves":68,"wind":52},{"waves":67,"wind":50},{"waves":65,"wind":46},{"waves":63,"wind":44},{"waves":62,"wind":45},{"waves":61,"wind":47},{"waves":61,"wind":50},{"waves":63,"wind":52},{"waves":65,"wind":51},{"waves":67,"wind":48},{"waves":68,"wind":45},{"waves":69,"wind":44},{"waves":69,"wind":45},{"waves":68,"wind":49},{"waves":66,"wind":51},{"waves":64,"wind":52},{"waves":62,"wind":50},{"waves":61,"wind":47},{"waves":61,"wind":44},{"waves":63,"wind":45},{"waves":67,"wind":51},{"waves":72,"wind":58},{"waves":78,"wind":66},{"waves":83,"wind":72},{"waves":89,"wind":76},{"waves":93,"wind":81},{"waves":97,"wind":86},{"waves":100,"wind":95},{"waves":103,"wind":104},{"waves":105,"wind":113},{"waves":108,"wind":118},{"waves":111,"wind":119},{"waves":113,"wind":117},{"waves":115,"wind":114},{"waves":114,"wind":110},{"waves":113,"wind":108},{"waves":109,"wind":106},{"waves":104,"wind":101},{"waves":97,"wind":94},{"waves":90,"wind":84},{"waves":83,"wind":73},{"waves":76,"wind":64},{"waves":71,"wind":59},{"waves":67,"wind":56},{"waves":65,"wind":55},{"waves":68,"wind":54},{"waves":75,"wind":54},{"waves":86,"wind":55},{"waves":98,"wind":57},{"waves":110,"wind":61},{"waves":122,"wind":69},{"waves":132,"wind":77},{"waves":141,"wind":84},{"waves":149,"wind":88},{"waves":154,"wind":89},{"waves":156,"wind":86},{"waves":155,"wind":83},{"waves":151,"wind":81},{"waves":144,"wind":80},{"waves":134,"wind":78},{"waves":123,"wind":75},{"waves":110,"wind":68},{"waves":97,"wind":60},{"waves":84,"wind":52},{"waves":73,"wind":47},{"waves":65,"wind":46},{"waves":61,"wind":49},{"waves":61,"wind":51},{"waves":62,"wind":52},{"waves":63,"wind":50},{"waves":65,"wind":47},{"waves":67,"wind":44},{"waves":69,"wind":44},{"waves":69,"wind":47},{"waves":68,"wind":50},{"waves":68,"wind":52},{"waves":67,"wind":53},{"waves":68,"wind":53},{"waves":70,"wind":52},{"waves":73,"wind":54},{"waves":77,"wind":59},{"waves":83,"wind":66},{"waves":89,"wind":72},{"waves":95,"wind":77},{"waves":100,"wind":78},{"waves":104,"wind":78},{"waves":106,"wind":78},{"waves":107,"wind":79},{"waves":106,"wind":81},{"waves":103,"wind":84},{"waves":100,"wind":85}]},"approvals":[{"plan":{"day":"monday","visits":[{"id":1,"job":{"id":2,"title":"Converter fault","turbine":"a2","skill":"high_voltage","minutes":240,"fault":"stopped"},"day":"monday","hours":{"from":480,"to":720},"team":"bravo","drop_boat":"kittiwake","pickup_boat":"kittiwake"},{"id":2,"job":{"id":3,"title":"Annual service","turbine":"a3","skill":"mechanical","minutes":660,"fault":"running"},"day":"monday","hours":{"from":510,"to":820},"team":"charlie","drop_boat":"kittiwake","pickup_boat":"kittiwake"},{"id":3,"job":{"id":5,"title":"Pitch ram leak","turbine":"b1","skill":"hydraulics","minutes":300,"fault":"derated"},"day":"monday","hours":{"from":540,"to":840},"team":"delta","drop_boat":"fulmar","pickup_boat":"fulmar"}],"roster":{"teams":["alpha","alpha","alpha","bravo","bravo","bravo","charlie","charlie","charlie","delta","delta","delta"]}},"revision":1},null,null,{"plan":{"day":"thursday","visits":[{"id":10,"job":{"id":10,"title":"Blade repair","turbine":"c2","skill":"rope_access","minutes":540,"fault":"derated"},"day":"thursday","hours":{"from":510,"to":870},"team":"charlie","drop_boat":"fulmar","pickup_boat":"fulmar"},{"id":11,"job":{"id":13,"title":"Cable test","turbine":"c2","skill":"high_voltage","minutes":180,"fault":"running"},"day":"thursday","hours":{"from":720,"to":900},"team":"bravo","drop_boat":"kittiwake","pickup_boat":"kittiwake"}],"roster":{"teams":["alpha","alpha","alpha","bravo","bravo","bravo","charlie","charlie","charlie","delta","delta","delta"]}},"revision":1},null,null,null]}
