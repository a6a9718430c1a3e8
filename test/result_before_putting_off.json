{"terms":{"title":"A new roof","description":"","estimate":1000000,"spread_percent":2,"floor_percent":88,"min_experience":500,"min_capacity":800,"closes_at":"2027-01-09T14:22:19.447Z"},"prices":[1003502,1012103,1005823,987638,997963,982216,989314,1019848,987443,1005460,1012674,1004385,1007125,997198,996305],"chosen_slots":[1,2,3,4],"target":1002266,"ceiling":1002266,"floor":881995,"winner":"a92fb2edf745a325a3304ad7ec61e91a","bids":[{"id":"a92fb2edf745a325a3304ad7ec61e91a","amount":930000,"picks":[1,2],"sealed_at":"2027-01-09T14:22:17.450Z","parties":[{"firm":"m0664a3ccb9c828912c11c845f230c939","name":"bob","share":100,"experience":900,"capacity":1000,"committed":0}],"verdict":"won"}]}