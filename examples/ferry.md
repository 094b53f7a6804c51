# The Ferry

Mara reached the quay at dusk. The boys' bikes lay against the rail, and the
harbour lights flickered. *I am too late,* she thought. *He always leaves.*

"I keep to the tide," the ferryman said. "My father's rule, and it's mine.

"But I'll wait for you, this once."

She steps aboard. The deck tilts under her, and the engine coughs. Gulls
scatter from the mast.

She found a seat by the stern. "Is it far? she asked.

He didn't answer. The town sank behind them.

* * *

I wake on the island. My coat is still wet. 'Mornin',' says the ferryman, and
I follow him up the hill. We don't speak.

Mara wonders where the path ends. She counts the gates. She feels the cold
in her boots.

I stop at the top. I can see the whole bay.
