{"terms":{"title":"A new roof","description":"","estimate":1000000,"spread_percent":2,"floor_percent":88,"min_experience":500,"min_capacity":800,"closes_at":"2027-01-09T13:13:40.877Z"},"prices":[980734,981637,991449,1005484,1017641,982148,995606,1009679,1015512,984783,989054,1007066,1000268,1014073,980904],"chosen_slots":[1,2,3,4],"target":989826,"ceiling":989826,"floor":871047,"winner":"86df43cf133f9db5bb12b347cb881419","bids":[{"id":"86df43cf133f9db5bb12b347cb881419","amount":930000,"picks":[1,2],"sealed_at":"2027-01-09T13:13:37.878Z","parties":[{"firm":"m0664a2d72dbfdc8abffa7aac6407b426","name":"novice","share":99,"experience":0,"capacity":2000},{"firm":"m0664a2d72df3a6a181e62dd208bdc020","name":"veteran","share":1,"experience":500,"capacity":2000}],"verdict":"won"},{"id":"45956e8d71ff457dbb2172754d03b47a","amount":950000,"picks":[3,4],"sealed_at":"2027-01-09T13:13:37.881Z","parties":[{"firm":"m0664a2d72e1f2eda023eeaa245d7f2ad","name":"bob","share":100,"experience":900,"capacity":2000}],"verdict":"not_examined"}]}