{"phone":"amina","seq":1,"op":"create","id":-1,"after":{"shape":{"point":{"lat":-1.3136,"lon":36.7881}}}}
{"phone":"amina","seq":2,"op":"create","id":-2,"after":{"shape":{"path":[-1,1]},"tags":{"highway":"footway"}}}
{"phone":"amina","seq":3,"op":"change","id":1,"before":{"shape":{"point":{"lat":-1.3133,"lon":36.7876}},"tags":{"amenity":"drinking_water","name":"Tap","fee":"yes"}},"after":{"shape":{"point":{"lat":-1.3133,"lon":36.7876}},"tags":{"amenity":"drinking_water","name":"Olympic Tap","fee":"yes"}}}
{"phone":"brian","seq":1,"op":"change","id":1,"before":{"shape":{"point":{"lat":-1.3133,"lon":36.7876}},"tags":{"amenity":"drinking_water","name":"Tap","fee":"yes"}},"after":{"shape":{"point":{"lat":-1.3133,"lon":36.7876}},"tags":{"amenity":"drinking_water","name":"Tap","fee":"no"}}}
{"phone":"brian","seq":2,"op":"change","id":1,"before":{"shape":{"point":{"lat":-1.3133,"lon":36.7876}},"tags":{"amenity":"drinking_water","name":"Tap","fee":"no"}},"after":{"shape":{"point":{"lat":-1.3133,"lon":36.7876}},"tags":{"amenity":"drinking_water","name":"School Tap","fee":"no"}}}
{"phone":"brian","seq":3,"op":"create","id":-1,"after":{"shape":{"point":{"lat":-1.3121,"lon":36.789}},"tags":{"amenity":"drinking_water"}}}
