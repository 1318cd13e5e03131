{"id":"f64691e5-082f-4486-b16a-f14aabda6e32","place":"/sheets/0668a13e0d10f8fbee16c1297b9c73c5/hand-in#version 2","path":"/sheets/0668a13e0d10f8fbee16c1297b9c73c5/hand-in","key":"32,0668a13e0d10f8fbee16c1297b9c73c5,2[]","presets":[],"changes":[[["stride"],"{\"kind\":\"number\",\"isOptional\":true,\"names\":[],\"parts\":[],\"rowKey\":null,\"hasPassword\":false}",[1,"1.00","1.00",null,false,[]],[1,"0.8","0.80",null,false,[]]],[["legs","[\"./site/src/entry.EntryLeg\",\"1\"]","paces"],"{\"kind\":\"number\",\"isOptional\":true,\"names\":[],\"parts\":[],\"rowKey\":null,\"hasPassword\":false}",[1,"30","30",null,false,[]],[1,"7","7",null,false,[]],[2,[0,1],767395344]],[["legs"],"{\"kind\":\"list\",\"isOptional\":false,\"names\":[],\"parts\":[{\"kind\":\"record\",\"isOptional\":false,\"names\":[\"id\",\"bearing\",\"paces\"],\"parts\":[{\"kind\":\"number\",\"isOptional\":false,\"names\":[],\"parts\":[],\"rowKey\":null,\"hasPassword\":false},{\"kind\":\"parsed\",\"isOptional\":true,\"names\":[],\"parts\":[],\"rowKey\":null,\"hasPassword\":false},{\"kind\":\"number\",\"isOptional\":true,\"names\":[],\"parts\":[],\"rowKey\":null,\"hasPassword\":false}],\"rowKey\":{\"typeName\":\"./site/src/entry.EntryLeg\",\"positions\":[0]},\"hasPassword\":false}],\"rowKey\":null,\"hasPassword\":false}",[0,"","",null,false,[[0,"","",null,false,[[0,"0","0",null,false,[]],[1,"090°","090°",null,false,[]],[1,"40","40",null,false,[]]]],"[\"./site/src/entry.EntryLeg\",\"1\"]","[\"./site/src/entry.EntryLeg\",\"2\"]"]],[0,"","",null,false,["[\"./site/src/entry.EntryLeg\",\"1\"]","[\"./site/src/entry.EntryLeg\",\"2\"]",[0,"","",null,false,[[0,"544280377179886","544280377179886",null,false,[]],[1,"N5","N5",null,false,[]],[1,"9","9",null,false,[]]]]]]],[["note"],"{\"kind\":\"text\",\"isOptional\":false,\"names\":[],\"parts\":[],\"rowKey\":null,\"hasPassword\":false}",[0,"","",null,false,[]],[0,"Boggy","Boggy",null,false,[]]]],"fields":{"stride":[{"label":"Stride in meters","text":"0.8"}],"legs.0.bearing":[],"legs.0.paces":[{"label":"Paces of leg 1","text":"7"}],"legs.1.bearing":[],"legs.1.paces":[],"legs.2.bearing":[{"label":"Bearing of leg 3","text":"N5"}],"legs.2.paces":[{"label":"Paces of leg 3","text":"9"}],"legs.3.bearing":[{"label":"Bearing of leg 4","text":"N5"}],"legs.3.paces":[{"label":"Paces of leg 4","text":"9"}],"note":[{"label":"Note to your instructor (optional)","text":"Boggy"}],"-":[{"label":"","text":"You removed a row."}]},"changedAt":1803891600400}
