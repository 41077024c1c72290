# Notes

## Open questions
- **Is the budget about touched memory or loaded memory?** It's taken to be about touched memory: a scene is over if any one of its valid windows is. Loaded memory is shown beside it.
- **Can a region be cold if some valid window didn't have it loaded?** It's taken that it can't, since that window didn't show it untouched. So a file that only one level loads can be cold in that level, but not throughout.
- **How short is a short scene?** One with fewer than three valid windows of the longest length, which is about 30 seconds by default. `--min-windows` changes that.

## Rules that must always hold
1. A window that crosses a scene change counts toward no scene.
2. Every touched amount that I'm shown was seen in one window. Windows are never added up.
3. Nothing is called cold unless every valid window showed it loaded and untouched, and there were such windows.
4. A scene is over budget exactly when one of its valid windows touched more than the budget.
5. A short scene is marked as undersampled, and is never passed as within budget.
6. Memory that the game keeps using doesn't read as untouched.
7. A playtest isn't lost: a recording is never overwritten, and one that was cut short can still be reported.
