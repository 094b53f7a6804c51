# The built-in verbs. README.md describes this format, which --verbs reads too.
# Be, have, do and the modal verbs have rules of their own, and aren't listed.

# Irregular verbs: base, -s form, past, past participle
arise arises arose arisen
awake awakes awoke awoken
bear bears bore borne
beat beats beat beaten
become becomes became become
begin begins began begun
bend bends bent bent
bet bets bet bet
bid bids bid/bade bid/bidden
bind binds bound bound
bite bites bit bitten
bleed bleeds bled bled
blow blows blew blown
break breaks broke broken
breed breeds bred bred
bring brings brought brought
build builds built built
burn burns burned/burnt burned/burnt
burst bursts burst burst
buy buys bought bought
cast casts cast cast
catch catches caught caught
choose chooses chose chosen
cling clings clung clung
come comes came come
cost costs cost cost
creep creeps crept crept
cut cuts cut cut
deal deals dealt dealt
dig digs dug dug
dive dives dived/dove dived
draw draws drew drawn
dream dreams dreamed/dreamt dreamed/dreamt
drink drinks drank drunk
drive drives drove driven
dwell dwells dwelt/dwelled dwelt/dwelled
eat eats ate eaten
fall falls fell fallen
feed feeds fed fed
feel feels felt felt
fight fights fought fought
find finds found found
fit fits fit/fitted fit/fitted
flee flees fled fled
fling flings flung flung
fly flies flew flown
forbid forbids forbade forbidden
forget forgets forgot forgotten
forgive forgives forgave forgiven
freeze freezes froze frozen
get gets got got/gotten
give gives gave given
go goes went gone
grind grinds ground ground
grow grows grew grown
hang hangs hung/hanged hung/hanged
hear hears heard heard
hide hides hid hidden
hit hits hit hit
hold holds held held
hurt hurts hurt hurt
keep keeps kept kept
kneel kneels knelt/kneeled knelt/kneeled
know knows knew known
lay lays laid laid
lead leads led led
lean leans leaned/leant leaned/leant
leap leaps leaped/leapt leaped/leapt
learn learns learned/learnt learned/learnt
leave leaves left left
lend lends lent lent
let lets let let
lie lies lay/lied lain/lied
light lights lit/lighted lit/lighted
lose loses lost lost
make makes made made
mean means meant meant
meet meets met met
mistake mistakes mistook mistaken
overcome overcomes overcame overcome
overhear overhears overheard overheard
overtake overtakes overtook overtaken
pay pays paid paid
put puts put put
quit quits quit quit
read reads read read
ride rides rode ridden
ring rings rang rung
rise rises rose risen
run runs ran run
say says said said
see sees saw seen
seek seeks sought sought
sell sells sold sold
send sends sent sent
set sets set set
sew sews sewed sewn
shake shakes shook shaken
shed sheds shed shed
shine shines shone/shined shone/shined
shoot shoots shot shot
show shows showed shown
shrink shrinks shrank shrunk
shut shuts shut shut
sing sings sang sung
sink sinks sank sunk
sit sits sat sat
slay slays slew slain
sleep sleeps slept slept
slide slides slid slid
sling slings slung slung
slink slinks slunk slunk
slit slits slit slit
smell smells smelled/smelt smelled/smelt
sneak sneaks sneaked/snuck sneaked/snuck
speak speaks spoke spoken
speed speeds sped sped
spell spells spelled/spelt spelled/spelt
spend spends spent spent
spill spills spilled/spilt spilled/spilt
spin spins spun spun
spit spits spat/spit spat/spit
split splits split split
spread spreads spread spread
spring springs sprang sprung
stand stands stood stood
steal steals stole stolen
stick sticks stuck stuck
sting stings stung stung
stink stinks stank stunk
stride strides strode stridden
strike strikes struck struck
strive strives strove striven
swear swears swore sworn
sweep sweeps swept swept
swell swells swelled swollen
swim swims swam swum
swing swings swung swung
take takes took taken
teach teaches taught taught
tear tears tore torn
tell tells told told
think thinks thought thought
throw throws threw thrown
thrust thrusts thrust thrust
tread treads trod trodden
understand understands understood understood
undo undoes undid undone
upset upsets upset upset
wake wakes woke woken
wear wears wore worn
weave weaves wove woven
weep weeps wept wept
win wins won won
wind winds wound wound
withdraw withdraws withdrew withdrawn
wring wrings wrung wrung
write writes wrote written

# Regular verbs
accept, ache, add, adjust, admire, admit, agree, aim, allow, announce, answer, apologise, apologize
appear, approach, argue, arrange, arrive, ask, assume, attack, avoid, back, bake, balance, bang
bark, beam, beckon, beg, believe, bellow, belong, blame, blaze, blink, block, bloom, blur, blurt
blush, boil, bolt, boom, borrow, bother, bounce, bow, brace, breathe, brighten, brush, buckle, bump
bury, buzz, call, calm, care, carry, carve, cease, change, charge, chase, chatter, check, cheer
chew, chime, choke, chop, chuckle, churn, circle, claim, clamber, clap, clasp, clatter, claw, clean
clear, clench, click, climb, close, clutch, coil, collapse, collect, comb, complain, concentrate
confess, consider, contain, continue, cook, cool, cough, count, cover, crack, crackle, crash, crawl
creak, cringe, cross, crouch, crowd, crumble, crumple, crunch, crush, cry, curl, curse, curve
dance, dangle, dare, darken, dart, dash, decide, declare, deepen, demand, deny, descend, describe
deserve, die, dim, dip, disappear, discover, dissolve, dodge, doubt, drag, drain, dress, drift
drip, drop, drown, drum, dry, duck, dump, ease, echo, edge, embrace, emerge, empty, end, enjoy
enter, erupt, escape, examine, exchange, exclaim, exhale, exist, expect, explain, explode, extend
face, fade, fail, falter, fasten, fear, fetch, fidget, figure, fill, finish, fire, fix, flap, flare
flash, flatten, flex, flick, flicker, flinch, flip, float, flood, flop, flow, flush, flutter, focus
fold, follow, force, form, frighten, frown, fumble, gape, gasp, gather, gaze, gesture, giggle
glance, glare, gleam, glide, glimpse, glint, glisten, glitter, glow, gnaw, grab, grasp, greet
grimace, grin, grip, groan, growl, grumble, grunt, guard, guess, guide, gulp, halt, hammer, hand
happen, harden, hate, haul, head, heave, help, hesitate, hiss, hitch, hook, hop, hope, hover, howl
huddle, huff, hug, hum, hunch, hunt, hurl, hurry, ignore, imagine, inhale, insist, inspect, intend
interrupt, introduce, invite, itch, jab, jam, jerk, jog, join, joke, jolt, jump, kick, kill, kiss
knock, land, last, laugh, launch, leak, lick, lift, like, limp, line, linger, listen, live, load
lock, long, look, loom, loosen, love, lower, lunge, lurch, lurk, manage, march, mark, marry, matter
melt, mention, mind, miss, moan, mop, motion, mount, move, mumble, murmur, muse, mutter, narrow
need, nod, note, notice, nudge, obey, observe, occur, offer, open, order, owe, own, pace, pack
paint, panic, pant, park, part, pass, pat, pause, peek, peel, peer, perch, pick, pierce, pile, pin
pinch, place, plan, plant, play, plead, please, pluck, plunge, point, poke, pool, pop, pound, pour
pray, prefer, prepare, press, pretend, prick, prickle, proceed, produce, promise, prop, protest
prove, pry, puff, pull, pulse, pump, punch, purr, push, quicken, quiver, race, rage, rain, raise
rake, rap, rattle, reach, react, realise, realize, recall, receive, reckon, recognise, recognize
recoil, recover, reflect, refuse, regard, register, regret, relax, release, remain, remark
remember, remind, remove, repeat, replace, reply, resent, resist, respond, rest, resume, retort
retreat, retrieve, return, reveal, rinse, rip, ripple, roar, rock, roll, round, row, rub, rumble
rummage, rush, rustle, sag, sail, save, scan, scare, scatter, scoff, scoop, scowl, scramble, scrape
scratch, scream, screech, scribble, scrub, scurry, seal, search, seem, seep, seize, sense, serve
settle, share, shatter, shift, shimmer, shiver, shout, shove, shriek, shrug, shudder, shuffle, sigh
sign, signal, sip, skid, skim, skip, slam, slap, slice, slip, slow, slump, smack, smash, smile
smirk, smooth, snap, snarl, snatch, sneer, sneeze, sniff, snore, snort, snow, soak, soar, sob
soften, sound, spare, sparkle, splash, splutter, sprawl, sprint, squeak, squeal, squeeze, squint
squirm, stab, stack, stagger, stalk, stammer, stamp, stare, start, startle, stay, steady, steam
steer, step, stiffen, stifle, stir, stomp, stoop, stop, storm, straighten, strain, stream, stretch
strip, stroke, stroll, struggle, study, stuff, stumble, suck, suffer, suggest, suppose, surface
surge, surprise, surround, survey, survive, suspect, swallow, sway, sweat, swerve, swipe, swirl
switch, talk, tangle, tap, taste, tease, tend, tense, test, thank, threaten, throb, thud, thump
thunder, tick, tickle, tie, tighten, tilt, tip, tiptoe, toll, topple, toss, touch, trace, trail
trap, travel, treat, tremble, trickle, trip, trot, trudge, trust, try, tuck, tug, tumble, turn
twist, twitch, type, unfold, unlock, unwrap, urge, use, vanish, vibrate, visit, wade, wail, wait
walk, wander, want, warm, warn, wash, waste, watch, wave, waver, weigh, welcome, wheel, wheeze
whimper, whine, whip, whirl, whisper, whistle, widen, wince, wink, wipe, wish, wobble, wonder, work
worry, wrap, wrench, wriggle, wrinkle, writhe, yank, yawn, yearn, yell, yelp, yield
