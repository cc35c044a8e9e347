{"name":"Plimsoll","status":"at_sea","port":"saltwick","voyage":{"to":"cinder_quay","departed_at":"2027-01-08T20:21:55.951Z","arrives_at":"2027-01-10T21:21:55.951Z","onward":[]},"figures":{"displacement_tons":4120,"draught_m":2.10,"draught_aft_m":2.99,"draught_forward_m":1.21,"trim_m":1.78,"gm_m":4.45,"list_degrees":0.0,"bending_tm":8404,"bending_at_m":49},"findings":[],"fuel_tons":300,"ballast":{},"cargo":[{"id":"saltwick-2027-01-08-2","commodity":"wool","tons":220,"volume_m3":770.0,"origin":"saltwick","destination":"cinder_quay","freight":4346,"stowage":{"lower_1_port":27,"lower_1_starboard":27,"lower_2_port":27,"lower_2_starboard":27,"lower_3_port":27,"lower_3_starboard":27,"lower_4_port":27,"lower_4_starboard":27,"upper_2":4}}],"holds":{"upper_1":{"tons":0,"free_m3":1440.0},"lower_1_port":{"tons":27,"free_m3":705.5},"lower_1_starboard":{"tons":27,"free_m3":705.5},"upper_2":{"tons":4,"free_m3":1426.0},"lower_2_port":{"tons":27,"free_m3":705.5},"lower_2_starboard":{"tons":27,"free_m3":705.5},"upper_3":{"tons":0,"free_m3":1440.0},"lower_3_port":{"tons":27,"free_m3":705.5},"lower_3_starboard":{"tons":27,"free_m3":705.5},"upper_4":{"tons":0,"free_m3":1440.0},"lower_4_port":{"tons":27,"free_m3":705.5},"lower_4_starboard":{"tons":27,"free_m3":705.5}},"tons_accepted":220,"tons_aboard":220,"tons_unloaded":0,"freight_earned":0,"fuel_bills":0,"balance":0}