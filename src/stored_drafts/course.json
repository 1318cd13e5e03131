{"id":"4e52c193-88d0-4602-88da-44954975a161","place":"/exercises/0668a13e0d10f8fbee16c1297b9c73c5/course#course 000°/80.00 090°/40.00 143.1°/50.00 240.3°/80.62","path":"/exercises/0668a13e0d10f8fbee16c1297b9c73c5/course","key":"32,0668a13e0d10f8fbee16c1297b9c73c5,51,000Â°/80.00 090Â°/40.00 143.1Â°/50.00 240.3Â°/80.62[]","presets":[],"changes":[[["legs","[\"./site/src/course_screen.Row\",\"1\"]","distance"],"{\"kind\":\"number\",\"isOptional\":true,\"names\":[],\"parts\":[],\"rowKey\":null,\"hasPassword\":false}",[1,"40.00","40.00",null,false,[]],[1,"7","7.00",null,false,[]],[2,[0,1],739689714]],[["legs"],"{\"kind\":\"list\",\"isOptional\":false,\"names\":[],\"parts\":[{\"kind\":\"record\",\"isOptional\":false,\"names\":[\"id\",\"bearing\",\"distance\"],\"parts\":[{\"kind\":\"number\",\"isOptional\":false,\"names\":[],\"parts\":[],\"rowKey\":null,\"hasPassword\":false},{\"kind\":\"parsed\",\"isOptional\":true,\"names\":[],\"parts\":[],\"rowKey\":null,\"hasPassword\":false},{\"kind\":\"number\",\"isOptional\":true,\"names\":[],\"parts\":[],\"rowKey\":null,\"hasPassword\":false}],\"rowKey\":{\"typeName\":\"./site/src/course_screen.Row\",\"positions\":[0]},\"hasPassword\":false}],\"rowKey\":null,\"hasPassword\":false}",[0,"","",null,false,[[0,"","",null,false,[[0,"0","0",null,false,[]],[1,"000°","000°",null,false,[]],[1,"80.00","80.00",null,false,[]]]],"[\"./site/src/course_screen.Row\",\"1\"]","[\"./site/src/course_screen.Row\",\"2\"]","[\"./site/src/course_screen.Row\",\"3\"]"]],[0,"","",null,false,["[\"./site/src/course_screen.Row\",\"1\"]","[\"./site/src/course_screen.Row\",\"2\"]","[\"./site/src/course_screen.Row\",\"3\"]",[0,"","",null,false,[[0,"1067539028747503","1067539028747503",null,false,[]],[1,"N5","N5",null,false,[]],[1,"9","9.00",null,false,[]]]]]]],[["bearing_limit"],"{\"kind\":\"number\",\"isOptional\":false,\"names\":[],\"parts\":[],\"rowKey\":null,\"hasPassword\":false}",[0,"5.0","5.0",null,false,[]],[0,"2.5","2.5",null,false,[]]]],"fields":{"legs.0.bearing":[],"legs.0.distance":[{"label":"Distance of leg 1","text":"7"}],"legs.1.bearing":[],"legs.1.distance":[],"legs.2.bearing":[],"legs.2.distance":[],"legs.3.bearing":[{"label":"Bearing of leg 4","text":"N5"}],"legs.3.distance":[{"label":"Distance of leg 4","text":"9"}],"legs.4.bearing":[{"label":"Bearing of leg 5","text":"N5"}],"legs.4.distance":[{"label":"Distance of leg 5","text":"9"}],"bearing_limit":[{"label":"Bearing limit (°)","text":"2.5"}],"-":[{"label":"","text":"You removed a row."}]},"changedAt":1803891600413}
