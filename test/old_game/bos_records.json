{"unloadings":[{"id":"saltwick-2027-01-08-2","commodity":"wool","tons":220,"volume_m3":770.0,"origin":"saltwick","destination":"cinder_quay","freight":4346,"unloaded_in":"saltwick","at":"2027-01-08T20:21:55.953Z","freight_paid":0}],"next":null}