{"program":"game","is_complete":true,"budget":41943040,"sampling":{"longest_ms":1000,"min_windows":1},"is_undersampled":false,"cold_files":[{"name":"/devkit/a.pak","loaded":8388608,"touched_in_discarded":false}],"cold_other":[{"name":"/SYSV0000","loaded":16777216,"touched_in_discarded":false},{"name":"/dev/shm/pool","loaded":16777216,"touched_in_discarded":false}],"scenes":[{"name":"menu","verdict":"within_budget","is_undersampled":false,"visits":1,"played_ms":1000,"watched_ms":1000,"discarded_windows":0,"loaded":109051904,"touched":10485760,"unmeasured":0,"unread_windows":0,"curve":[{"window_ms":1000,"windows":1,"lasted_ms":1000,"touched":10485760}],"cold":[{"name":"/SYSV0000","loaded":16777216,"touched_in_discarded":false},{"name":"/dev/shm/pool","loaded":16777216,"touched_in_discarded":false},{"name":"/devkit/a.pak","loaded":8388608,"touched_in_discarded":false}],"regions":[{"name":"[heap]","loaded":67108864,"curve":[10485760]},{"name":"/SYSV0000","loaded":16777216,"curve":[0]},{"name":"/dev/shm/pool","loaded":16777216,"curve":[0]},{"name":"/devkit/a.pak","loaded":8388608,"curve":[0]}]},{"name":"cave","verdict":"within_budget","is_undersampled":false,"visits":1,"played_ms":1000,"watched_ms":1000,"discarded_windows":0,"loaded":134217728,"touched":10485760,"unmeasured":0,"unread_windows":0,"curve":[{"window_ms":1000,"windows":1,"lasted_ms":1000,"touched":10485760}],"cold":[{"name":"/game/cave.pak","loaded":25165824,"touched_in_discarded":false},{"name":"/SYSV0000","loaded":16777216,"touched_in_discarded":false},{"name":"/dev/shm/pool","loaded":16777216,"touched_in_discarded":false},{"name":"/devkit/a.pak","loaded":8388608,"touched_in_discarded":false}],"regions":[{"name":"[heap]","loaded":67108864,"curve":[10485760]},{"name":"/game/cave.pak","loaded":25165824,"curve":[0]},{"name":"/SYSV0000","loaded":16777216,"curve":[0]},{"name":"/dev/shm/pool","loaded":16777216,"curve":[0]},{"name":"/devkit/a.pak","loaded":8388608,"curve":[0]}]}]}
