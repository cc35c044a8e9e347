{"name":"Samuel","status":"held","port":"saltwick","held":{"since":"2027-01-08T20:21:55.955Z","survey":{"from":"saltwick","to":"cinder_quay","cleared":false,"reasons":["On leaving Saltwick: She's down 2.80 m by the stern, and the limit is 2.00 m. Move weight forward."],"conditions":[{"stage":"departure","port":"saltwick","fuel_tons":300,"figures":{"displacement_tons":4300,"draught_m":2.19,"draught_aft_m":3.59,"draught_forward_m":0.79,"trim_m":2.80,"gm_m":4.10,"list_degrees":0.0,"bending_tm":13773,"bending_at_m":49},"findings":[{"limit":"trim","explanation":"She's down 2.80 m by the stern, and the limit is 2.00 m. Move weight forward."}]},{"stage":"arrival","port":"cinder_quay","fuel_tons":202,"figures":{"displacement_tons":4202,"draught_m":2.14,"draught_aft_m":3.41,"draught_forward_m":0.87,"trim_m":2.55,"gm_m":4.16,"list_degrees":0.0,"bending_tm":12715,"bending_at_m":49},"findings":[{"limit":"trim","explanation":"She's down 2.55 m by the stern, and the limit is 2.00 m. Move weight forward."}]},{"stage":"discharged","port":"cinder_quay","fuel_tons":202,"figures":{"displacement_tons":4202,"draught_m":2.14,"draught_aft_m":3.41,"draught_forward_m":0.87,"trim_m":2.55,"gm_m":4.16,"list_degrees":0.0,"bending_tm":12715,"bending_at_m":49},"findings":[{"limit":"trim","explanation":"She's down 2.55 m by the stern, and the limit is 2.00 m. Move weight forward."}]}]},"onward":[]},"figures":{"displacement_tons":4300,"draught_m":2.19,"draught_aft_m":3.59,"draught_forward_m":0.79,"trim_m":2.80,"gm_m":4.10,"list_degrees":0.0,"bending_tm":13773,"bending_at_m":49},"findings":[{"limit":"trim","explanation":"She's down 2.80 m by the stern, and the limit is 2.00 m. Move weight forward."}],"fuel_tons":300,"ballast":{"aft_peak":400},"cargo":[],"holds":{"upper_1":{"tons":0,"free_m3":1440.0},"lower_1_port":{"tons":0,"free_m3":800.0},"lower_1_starboard":{"tons":0,"free_m3":800.0},"upper_2":{"tons":0,"free_m3":1440.0},"lower_2_port":{"tons":0,"free_m3":800.0},"lower_2_starboard":{"tons":0,"free_m3":800.0},"upper_3":{"tons":0,"free_m3":1440.0},"lower_3_port":{"tons":0,"free_m3":800.0},"lower_3_starboard":{"tons":0,"free_m3":800.0},"upper_4":{"tons":0,"free_m3":1440.0},"lower_4_port":{"tons":0,"free_m3":800.0},"lower_4_starboard":{"tons":0,"free_m3":800.0}},"tons_accepted":220,"tons_aboard":0,"tons_unloaded":220,"freight_earned":0,"fuel_bills":0,"balance":0}