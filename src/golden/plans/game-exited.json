{"program":"game","is_complete":true,"memory":73400320,"never_used":[{"name":"/game/boss.pak","size":25165824}],"scenes":[{"name":"cave","verdict":"fits_after_unloading","is_undersampled":false,"loaded":92274688,"after":67108864,"unmeasured":0,"unread_windows":1,"unload":[{"name":"/game/boss.pak","size":25165824}],"stream":[]}]}
