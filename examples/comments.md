Mara crossed the yard.

<!-- I think this is slow. I hate it. I want "more -->

She waited. "Is it <!-- too blunt? -->far? she asked.
