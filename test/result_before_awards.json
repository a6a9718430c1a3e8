{"terms":{"title":"A new roof","description":"","estimate":1000000,"spread_percent":2,"floor_percent":88,"min_experience":500,"min_capacity":800,"closes_at":"2027-01-09T13:31:25.940Z"},"prices":[999108,1014029,1005668,1009289,987429,991158,1000088,1005420,1012684,1014390,990879,1003177,989935,994730,1019184],"chosen_slots":[1,2,3,4],"target":1007023,"ceiling":1007023,"floor":886181,"winner":"5023f0fa710d9a67229e490caee6c8f3","bids":[{"id":"5023f0fa710d9a67229e490caee6c8f3","amount":930000,"picks":[1,2],"sealed_at":"2027-01-09T13:31:23.943Z","parties":[{"firm":"m0664a316b8d72835c8b7a702d1ddd2b3","name":"ann","share":100,"experience":900,"capacity":1000}],"verdict":"won"},{"id":"0e3f7ece13490dea4574211abdd5e7a2","amount":950000,"picks":[3,4],"sealed_at":"2027-01-09T13:31:23.944Z","parties":[{"firm":"m0664a316b8ff16ba3436a3c2a3dd4011","name":"bob","share":100,"experience":900,"capacity":1000}],"verdict":"not_examined"}]}