{"title":"An example outage","first_team":"Network","second_team":"Database","entries":[{"team":"first","label":"Firmware push starts"},{"team":"first","label":"Core switch restarts"},{"team":"first","label":"Packet-loss alert fires"},{"team":"first","label":"Routes come back"},{"team":"first","label":"Traffic surges to site B"},{"team":"first","label":"All-clear is called"},{"team":"second","label":"Replica loses the primary"},{"team":"second","label":"Writes start timing out"},{"team":"second","label":"Failover to the standby"},{"team":"second","label":"Replica reconnects"},{"team":"second","label":"Checkout recovers"}],"statements":[{"fact":{"kind":"time","entry":0,"earliest":50100,"latest":50400},"source":"change ticket","standing":"accepted"},{"fact":{"kind":"gap","entry":1,"least":180,"most":480,"side":"after","other":0},"source":"vendor's upgrade notes","standing":"accepted"},{"fact":{"kind":"gap","entry":2,"least":60,"most":120,"side":"after","other":1},"source":"alert rule","standing":"accepted"},{"fact":{"kind":"gap","entry":3,"least":300,"most":600,"side":"after","other":1},"source":"Priya, from memory","standing":"accepted"},{"fact":{"kind":"gap","entry":4,"least":360,"most":540,"side":"after","other":3},"source":"Priya, from memory","standing":"accepted"},{"fact":{"kind":"time","entry":5,"earliest":51900,"latest":52800},"source":"bridge call","standing":"accepted"},{"fact":{"kind":"gap","entry":5,"least":600,"side":"after","other":4},"source":"runbook","standing":"accepted"},{"fact":{"kind":"time","entry":6,"earliest":50700,"latest":51120},"source":"replication graph","standing":"accepted"},{"fact":{"kind":"gap","entry":7,"least":0,"most":180,"side":"after","other":6},"source":"pool timeout","standing":"accepted"},{"fact":{"kind":"gap","entry":8,"least":240,"most":540,"side":"after","other":7},"source":"Tom, from memory","standing":"accepted"},{"fact":{"kind":"time","entry":8,"earliest":51240,"latest":52080},"source":"chat log","standing":"accepted"},{"fact":{"kind":"time","entry":9,"earliest":51660,"latest":51960},"source":"Tom, from memory","standing":"accepted"},{"fact":{"kind":"gap","entry":10,"least":480,"most":900,"side":"after","other":8},"source":"cache warm-up","standing":"accepted"},{"fact":{"kind":"same","entry":1,"other":6},"source":"","standing":"accepted"},{"fact":{"kind":"same","entry":3,"other":9},"source":"","standing":"refused"}]}