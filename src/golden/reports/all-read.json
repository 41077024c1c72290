{"program":"game","is_complete":true,"budget":41943040,"sampling":{"longest_ms":1000,"min_windows":3},"is_undersampled":false,"cold_files":[{"name":"/game/boss.pak","loaded":25165824,"touched_in_discarded":true}],"cold_other":[],"scenes":[{"name":"menu","verdict":"within_budget","is_undersampled":false,"visits":1,"played_ms":3050,"watched_ms":3000,"discarded_windows":1,"loaded":92274688,"touched":10485760,"unmeasured":0,"unread_windows":0,"curve":[{"window_ms":100,"windows":3,"lasted_ms":100,"touched":10485760},{"window_ms":1000,"windows":3,"lasted_ms":1000,"touched":10485760}],"cold":[{"name":"/game/boss.pak","loaded":25165824,"touched_in_discarded":true}],"regions":[{"name":"[heap]","loaded":67108864,"curve":[10485760,10485760]},{"name":"/game/boss.pak","loaded":25165824,"curve":[0,0]}]},{"name":"cave","verdict":"within_budget","is_undersampled":false,"visits":1,"played_ms":3050,"watched_ms":3000,"discarded_windows":1,"loaded":92274688,"touched":10485760,"unmeasured":0,"unread_windows":0,"curve":[{"window_ms":100,"windows":3,"lasted_ms":100,"touched":10485760},{"window_ms":1000,"windows":3,"lasted_ms":1000,"touched":10485760}],"cold":[{"name":"/game/boss.pak","loaded":25165824,"touched_in_discarded":false}],"regions":[{"name":"[heap]","loaded":67108864,"curve":[10485760,10485760]},{"name":"/game/boss.pak","loaded":25165824,"curve":[0,0]}]}]}
