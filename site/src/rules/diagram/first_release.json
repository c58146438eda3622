{"title":"Ours","factors":[
{"id":0,"name":"Backlog","x":0,"y":0},
{"id":1,"name":"Overtime","x":0,"y":0},
{"id":2,"name":"Fatigue","x":0,"y":0}
],"arrows":[
{"from":0,"to":1,"sign":"same","is_delayed":false},
{"from":1,"to":2,"sign":"same","is_delayed":true,"bend":20},
{"from":1,"to":0,"sign":"opposite","is_delayed":false}
],"loop_names":[[[0,1],"Seesaw"]]}
