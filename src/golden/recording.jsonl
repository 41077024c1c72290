{"program":"game","pid":7,"windows_ms":[100,1000],"first_scene":"menu"}
{"at_ms":0,"what":{"type":"clear"}}
{"at_ms":110,"what":{"type":"reading","window_ms":100,"memory":{"total":{"loaded":1190,"touched":100},"unmeasured":0,"regions":{"[heap]":{"loaded":800,"touched":100},"/movie":{"loaded":300,"touched":0},"[stack]":{"loaded":90,"touched":0}}}}}
{"at_ms":1010,"what":{"type":"reading","window_ms":1000,"memory":{"total":{"loaded":1190,"touched":400},"unmeasured":0,"regions":{"[heap]":{"loaded":800,"touched":400},"/movie":{"loaded":300,"touched":0},"[stack]":{"loaded":90,"touched":0}}}}}
{"at_ms":1010,"what":{"type":"clear"}}
{"at_ms":1100,"what":{"type":"mark","scene":"boss"}}
{"at_ms":1100,"what":{"type":"reading","window_ms":100,"memory":{"total":{"loaded":1190,"touched":890},"unmeasured":0,"regions":{"[heap]":{"loaded":800,"touched":800},"/movie":{"loaded":300,"touched":0},"[stack]":{"loaded":90,"touched":90}}}}}
{"at_ms":1100,"what":{"type":"clear"}}
{"at_ms":1205,"what":{"type":"reading","window_ms":100,"memory":{"total":{"loaded":1090,"touched":600},"unmeasured":2048,"regions":{"[heap]":{"loaded":800,"touched":600},"/movie":{"loaded":200,"touched":0},"[stack]":{"loaded":90,"touched":0}}}}}
{"at_ms":1300,"what":{"type":"mark","scene":"exit"}}
{"at_ms":1350,"what":{"type":"end"}}
