# Notes

## Open questions
- **Where do the lists of verb forms come from?** The spec doesn't say. An English list is built in,
  and `--verbs FILE` adds to it.
- **How long is "sustained"?** Three sentences, unless `--sustained N` says otherwise.

## Rules that must always hold
1. Every character of my chapter is speech, thought or narration, and only one of them.
2. What my characters say, or think in italics, is never held against me as a slip.
3. A quotation mark that I forget changes nothing that's reported about any other scene.
4. An apostrophe, or a speech that runs over several paragraphs, isn't called a broken quotation.
5. A scene's tense is the one that most of its sentences are in, and only a sustained departure from
   it is reported.
6. Every finding points to words that are really there, at the line and column that it gives.
