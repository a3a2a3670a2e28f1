{"plans":[{"number":1,"plan":{"jobs":[{"id":1,"title":"Bolt torque check","turbine":"a1","skill":"mechanical","minutes":180,"fault":"running"},{"id":2,"title":"Converter fault","turbine":"a2","skill":"high_voltage","minutes":240,"fault":"stopped"},{"id":3,"title":"Annual service","turbine":"a3","skill":"mechanical","minutes":660,"fault":"running"},{"id":4,"title":"Gear oil change","turbine":"a4","skill":"gearbox","minutes":180,"fault":"running"},{"id":5,"title":"Pitch ram leak","turbine":"b1","skill":"hydraulics","minutes":300,"fault":"derated"},{"id":6,"title":"Switchgear trip","turbine":"b2","skill":"high_voltage","minutes":180,"fault":"stopped"},{"id":7,"title":"Gearbox inspection","turbine":"b3","skill":"gearbox","minutes":300,"fault":"derated"},{"id":8,"title":"Lightning check","turbine":"b4","skill":"rope_access","minutes":180,"fault":"running"},{"id":9,"title":"Transformer test","turbine":"c1","skill":"high_voltage","minutes":210,"fault":"running"},{"id":10,"title":"Blade repair","turbine":"c2","skill":"rope_access","minutes":540,"fault":"derated"},{"id":11,"title":"Cooling pump swap","turbine":"c3","skill":"mechanical","minutes":270,"fault":"derated"},{"id":12,"title":"Yaw brake leak","turbine":"c4","skill":"hydraulics","minutes":210,"fault":"stopped"}],"visits":[{"id":1,"job":{"id":2,"title":"Converter fault","turbine":"a2","skill":"high_voltage","minutes":240,"fault":"stopped"},"day":"monday","hours":{"from":480,"to":720},"team":"bravo","drop_boat":"kittiwake","pickup_boat":"kittiwake"},{"id":2,"job":{"id":3,"title":"Annual service","turbine":"a3","skill":"mechanical","minutes":660,"fault":"running"},"day":"monday","hours":{"from":510,"to":820},"team":"charlie","drop_boat":"kittiwake","pickup_boat":"kittiwake"},{"id":3,"job":{"id":5,"title":"Pitch ram leak","turbine":"b1","skill":"hydraulics","minutes":300,"fault":"derated"},"day":"monday","hours":{"from":540,"to":840},"team":"delta","drop_boat":"fulmar","pickup_boat":"fulmar"},{"id":4,"job":{"id":3,"title":"Annual service","turbine":"a3","skill":"mechanical","minutes":660,"fault":"running"},"day":"tuesday","hours":{"from":465,"to":815},"team":"charlie","drop_boat":"kittiwake","pickup_boat":"kittiwake"},{"id":5,"job":{"id":7,"title":"Gearbox inspection","turbine":"b3","skill":"gearbox","minutes":300,"fault":"derated"},"day":"tuesday","hours":{"from":510,"to":750},"team":"alpha","drop_boat":"kittiwake","pickup_boat":"kittiwake"},{"id":6,"job":{"id":9,"title":"Transformer test","turbine":"c1","skill":"high_voltage","minutes":210,"fault":"running"},"day":"tuesday","hours":{"from":510,"to":720},"team":"bravo","drop_boat":"fulmar","pickup_boat":"fulmar"},{"id":7,"job":{"id":12,"title":"Yaw brake leak","turbine":"c4","skill":"hydraulics","minutes":210,"fault":"stopped"},"day":"tuesday","hours":{"from":540,"to":750},"team":"delta","drop_boat":"fulmar","pickup_boat":"fulmar"},{"id":8,"job":{"id":11,"title":"Cooling pump swap","turbine":"c3","skill":"mechanical","minutes":270,"fault":"derated"},"day":"tuesday","hours":{"from":795,"to":1065},"team":"delta","drop_boat":"fulmar","pickup_boat":"fulmar"},{"id":9,"job":{"id":4,"title":"Gear oil change","turbine":"a4","skill":"gearbox","minutes":180,"fault":"running"},"day":"thursday","hours":{"from":540,"to":720},"team":"alpha","drop_boat":"kittiwake","pickup_boat":"kittiwake"},{"id":10,"job":{"id":10,"title":"Blade repair","turbine":"c2","skill":"rope_access","minutes":540,"fault":"derated"},"day":"thursday","hours":{"from":510,"to":870},"team":"charlie","drop_boat":"fulmar","pickup_boat":"fulmar"}],"rosters":[{"teams":["alpha","alpha","alpha","bravo","bravo","bravo","charlie","charlie","charlie","delta","delta","delta"]},{"teams":["alpha","alpha","alpha","bravo","bravo","bravo","charlie","charlie","charlie","delta","delta","delta"]},{"teams":["alpha","alpha","alpha","bravo","bravo","bravo","charlie","charlie","charlie","delta","delta","delta"]},{"teams":["alpha","alpha","alpha","bravo","bravo","bravo","charlie","charlie","charlie","delta","delta","delta"]},{"teams":["alpha","alpha","alpha","bravo","bravo","bravo","charlie","charlie","charlie","delta","delta","delta"]},{"teams":["alpha","alpha","alpha","bravo","bravo","bravo","charlie","charlie","charlie","delta","delta","delta"]},{"teams":["alpha","alpha","alpha","bravo","bravo","bravo","charlie","charlie","charlie","delta","delta","delta"]}]}}],"last_number":1}
