{"program":"game","is_complete":true,"memory":99614720,"never_used":[{"name":"/game/a.pak","size":31457280},{"name":"/game/b.pak","size":20971520}],"scenes":[{"name":"city","verdict":"fits_after_unloading","is_undersampled":false,"loaded":157286400,"after":99614720,"unmeasured":0,"unread_windows":0,"unload":[{"name":"/game/a.pak","size":31457280}],"stream":[]}]}
