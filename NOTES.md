# Notes

## Open questions about the spec
- How exact is "exactly quoted"? People retype messages, and programs fill values into them. So case,
  spacing and punctuation are ignored, and a placeholder stands for any words.

## Rules that must always hold
1. A function that contains a message I quoted always ranks above those that merely share my words,
   and is never cut from the list to make room for one of them.
2. Each score is the sum of the reasons listed under it.
3. If nothing in my ticket matches, I'm told so, and get no guesses.
4. A helper that everything uses doesn't rise, or lift its callers, just because everything uses it.
5. If part of the source couldn't be searched, I'm told which part.
6. The source is only read. It's never run or changed.
