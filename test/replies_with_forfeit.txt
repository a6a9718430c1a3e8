/firms {"firms":[{"id":"m0668a13e0934d068fc7514ae727ffc30","name":"ann","registration":"ANN","experience":900,"capacity":1000,"retired":false,"committed":0},{"id":"m0668a13e096ffe8a65901b625eaa77b1","name":"bob","registration":"BOB","experience":900,"capacity":1000,"retired":false,"committed":800},{"id":"m0668a13e09af1e0e00548d322f67af53","name":"cy","registration":"CY","experience":900,"capacity":1000,"retired":true,"committed":0}],"next":null}
/tenders {"tenders":[{"id":"a813da075fd6d73145832943d749921c","status":"open","title":"A new roof","description":"","estimate":1000000,"spread_percent":2,"floor_percent":88,"min_experience":500,"min_capacity":800,"closes_at":"2027-03-02T10:00:01.218Z","original_closes_at":"2027-03-02T09:00:01.218Z"},{"id":"7905508be472af42e7204a6e55173d92","status":"closed","title":"A new roof","description":"","estimate":1000000,"spread_percent":2,"floor_percent":88,"min_experience":500,"min_capacity":800,"closes_at":"2027-03-01T09:00:01.123Z","original_closes_at":"2027-03-01T09:00:01.123Z"}],"next":null}
/tenders/7905508be472af42e7204a6e55173d92/result {"terms":{"title":"A new roof","description":"","estimate":1000000,"spread_percent":2,"floor_percent":88,"min_experience":500,"min_capacity":800,"closes_at":"2027-03-01T09:00:01.123Z"},"prices":[994220,1005159,1013941,1015942,1000330,1018173,988740,1015850,991913,999491,1011111,993712,986088,983130,1012345],"chosen_slots":[1,2,3,4],"target":1007315,"ceiling":1007315,"floor":886438,"winner":"f699b99ef2c3953eee07223884cc9d94","bids":[{"id":"f699b99ef2c3953eee07223884cc9d94","amount":920000,"picks":[1,2],"sealed_at":"2027-03-01T09:00:00.132Z","parties":[{"firm":"m0668a13e0934d068fc7514ae727ffc30","name":"ann","share":100,"experience":900,"capacity":1000,"committed":0}],"verdict":"won"},{"id":"9012de4fdc213c36e80f750471bd6e12","amount":930000,"picks":[1,2],"sealed_at":"2027-03-01T09:00:00.140Z","parties":[{"firm":"m0668a13e096ffe8a65901b625eaa77b1","name":"bob","share":100,"experience":900,"capacity":1000,"committed":0}],"verdict":"not_examined"}]}
/tenders/7905508be472af42e7204a6e55173d92/award {"status":"held","bid":"9012de4fdc213c36e80f750471bd6e12","history":[{"at":"2027-03-01T09:00:01.211Z","bid":"f699b99ef2c3953eee07223884cc9d94","event":"forfeited","reason":"won't sign"},{"at":"2027-03-01T09:00:01.211Z","bid":"9012de4fdc213c36e80f750471bd6e12","event":"won","parties":[{"firm":"m0668a13e096ffe8a65901b625eaa77b1","name":"bob","share":100,"experience":900,"capacity":1000,"committed":0}]}]}
/firms/m0668a13e096ffe8a65901b625eaa77b1/jobs {"jobs":[{"tender":"7905508be472af42e7204a6e55173d92","bid":"9012de4fdc213c36e80f750471bd6e12","committed":800}],"next":null}
/tenders/a813da075fd6d73145832943d749921c/bids {"bids":[{"id":"de2dcc4629ed833d4c8aad6068183bf8","amount":940000,"picks":[1,2],"sealed_at":"2027-03-01T09:00:01.228Z","stakes":[{"firm":"m0668a13e09af1e0e00548d322f67af53","share":100,"has_agreed":true}],"is_agreed":true}],"next":null}
