ad ah am an as at be by do eh go ha he hi if in is it ma me my no of oh on or ow ox pa so to up us
we

ace act add ado age ago aid ail aim air ale all amp and ant any ape apt arc are ark arm art ash ask
asp ate awe awl axe bad bag ban bar bat bay bed bee beg bet bib bid big bin bit boa bob bog boo bow
box boy bud bug bun bus but buy bye cab can cap car cat cob cod cog con coo cop cot cow coy cry cub
cud cue cup cut dab dad dam day den dew did die dig dim din dip doe dog don dot dry dub dud due dug
duo dye ear eat ebb eel egg ego elf elk elm emu end eon era err eve ewe eye fad fan far fat fed fee
few fib fig fin fir fit fix flu fly foe fog for fox fro fry fun fur gab gag gal gap gas gel gem get
gig gin gnu god got gum gun gut guy gym had ham has hat hay hem hen her hew hey hid him hip his hit
hoe hog hop hot how hub hue hug hum hut ice icy ilk ill imp ink inn ion ire irk its ivy jab jam jar
jaw jay jet jig job jog jot joy jug keg key kid kin kit lab lad lag lap law lay led lee leg let lid
lie lip lit lob log lot low lug mad man map mar mat may men met mid mix mob mom moo mop mow mud mug
mum nab nag nap nay net new nib nil nip nit nod nor not now nun nut oak oar oat odd ode off oft oil
old one opt orb ore our out owe owl own pad pal pan par pat paw pay pea peg pen pep per pet pew pie
pig pin pip pit ply pod pop pot pro pry pub pug pun pup put rag ram ran rap rat raw ray red rep rev
rib rid rig rim rip rob rod roe rot row rub rue rug rum run rut rye sad sag sap sat saw say sea see
set sew she shy sin sip sir sit six ski sky sly sob son sop sow soy spa spy sty sub sue sum sun sup
tab tad tag tam tan tap tar tax tea tee ten the thy tic tie tin tip toe ton too top tot tow toy try
tub tug two urn use van vat vet via vie vow wad wag wan war was wax way web wed wee wet who why wig
win wit woe wok won woo wow wry yak yam yap yaw yen yes yet yew you zap zip zoo

abet able abut aced aces ache acid acme acre acts aged ages ahoy aide aids aims airs airy ajar akin
ales alms aloe also alto amen amid anew ante ants apes apex arch arcs area aria arid arms army arts
ashy atom atop aunt auto avid away awls awry axes axis axle babe baby back bade bags bail bait bake
bald bale ball balm band bane bang bank bans barb bard bare bark barn bars base bash bask bass bath
bats bays bead beak beam bean bear beat beds been beep beer bees beet bell belt bend bent best beta
bets bias bibs bide bids bike bill bind bins bird bite bits bled blew blip blob blog blot blow blue
blur boar boas boat body bogs boil bold bolt bond bone bony book boom boon boot bore born boss both
bout bowl bows boys brad brag bran brat bray bred brew brim brow buck buds bugs bulb bulk bull bump
bunk buns buoy burn bury bush bust busy buys cabs cafe cage cake calf call calm came camp cane cans
cape caps card care carp cars cart case cash cast cats cave cell cent chap char chat chef chew chin
chip chop cite city clad clam clan clap claw clay clip clod clog clot club clue coal coat cobs coda
code cogs coil coin cola cold colt comb come cone cons cook cool coop cope cops copy cord core cork
corn cost cosy cots cove cows cozy crab crag cram crew crib crop crow cube cubs cues cult cups curb
curd cure curl curt cute cuts dabs dads daft dais dale dame damp dams dank dare dark darn dart dash
data date dawn days daze dead deaf deal dean dear debt deck deed deem deep deer deft deli demo dens
dent deny desk dial dice died dies diet digs dime dims dine dins dips dire dirt disc dish disk dive
dock does dogs dole doll dome done dons doom door dorm dose dote dots dove down doze drab drag dram
draw drew drip drop drum dual dubs duck dude duel dues duet duke dull duly dump dune dusk dust duty
dyes each earl earn ears ease east easy eats echo eddy edge edit eels eggs elks elms else emit emus
ends envy epic eras ergo etch even ever eves evil ewes exam exit eyes face fact fade fads fail fair
fake fall fame fang fans fare farm fast fate fats fawn fear feat feed feel fees feet fell felt fend
fern fibs figs file fill film find fine fins fire firm firs fish fist fits five flag flak flap flat
flaw flea fled flee flew flip flit flog flop flow flue foal foam foes fogs foil fold folk fond font
food fool foot fore fork form fort foul four fowl fray free fret frog from fuel full fume fund furs
fury fuse fuss gags gain gait gala gale game gang gape gaps garb gasp gate gave gaze gear gels gems
gene germ gets gift gigs gild gill gilt girl gist give glad glee glen glib glob glow glue glum gnat
gnaw gnus goad goal goat gods goes gold golf gone gong good gore gory gown grab gram gray grew grey
grid grim grin grip grit grog grow grub gulf gull gulp gums guns gust guts gyms hack hail hair hale
half hall halo halt hams hand hang hard hare hark harm harp hart hash hate hath hats haul have hawk
haze hazy head heal heap hear heat heed heel heir held helm help hems hens herb herd here hero hers
hide high hike hill hilt hint hips hire hiss hits hive hoax hoes hogs hold hole holy home hone honk
hood hoof hook hoop hoot hope hops horn hose host hour howl hubs hues huge hugs hull hums hung hunk
hunt hurl hurt hush husk huts hymn iced ices icon idea idle idol imps inch inks inns into ions iota
iris iron isle itch item jabs jade jail jams jars jaws jazz jeep jest jets jigs jinx jobs jogs join
joke jolt jots joys jugs jump jury just keel keen keep kegs kelp kept keys kick kids kiln kilt kind
king kiss kite kits kiwi knee knew knit knob knot know labs lace lack lacy lads lady lags laid lain
lair lake lama lamb lame lamp land lane lank laps lard lark lash lass last late laud lava lawn laws
lays lazy lead leaf leak lean leap leek leer left legs lend lens lent less lest lets levy liar lice
lick lids lied lien lies life lift like lilt lily limb lime limp line link lint lion lips lira lisp
list live load loaf loam loan lobe lobs lock lode loft logo logs loin lone long look loom loon loop
loot lope lord lore lose loss lost lots loud love luck lull lump lung lure lurk lush lute made maid
mail main make male mall malt mane many maps mare mark mart mash mask mass mast mate math mats maze
mead meal mean meat meek meet meld melt memo mend menu mere mesa mesh mess mica mice mild mile milk
mill mime mind mine mink mint miss mist mite mitt moan moat mobs mock mode mole monk mood moon moor
mope mops more morn moss most moth move much muck mugs mule muse must mute myth nabs nags nail name
nape naps navy near neat neck need neon nest nets newt next nibs nice nine nips node nods none nook
noon norm nose nosy note noun numb nuns nuts oaks oars oath oats obey oboe odds odes ogle ogre oils
oily okay omen omit once ones only onto ooze opal open opus oral orbs ores ours oust oval oven over
owed owes owls owns pace pack pact pads page paid pail pain pair pale palm pals pane pang pans pant
pare park pars part pass past pate path pats pave pawn paws pays peak peal pear peas peat peck peek
peel peep peer pegs pelt pens pent perk pert pest pets pews pick pier pies pigs pike pile pill pine
pink pins pint pipe pips pita pits pity plan play plea plod plot plow ploy plug plum plus pods poem
poet poke pole poll polo pomp pond pony pool poor pope pops pore port pose posh post pots pour pout
pram pray prep prey prim prod prom prop pros pubs puff pull pulp puma pump puns punt puny pups pure
purr push puts putt quip quit quiz race rack raft rage rags raid rail rain rake ramp rams rang rank
rant raps rapt rare rash rasp rate rats rave rays raze read real ream reap rear redo reed reef reel
rein rely rent rest ribs rice rich ride rids rife rift rigs rile rime rims rind ring rink riot ripe
rips rise risk rite road roam roar robe robs rock rode rods role roll romp roof rook room root rope
rose rosy rote rots rout rove rows rubs ruby rude rugs ruin rule rune rung runs runt ruse rush rust
ruts sack safe saga sage sags said sail sake sale salt same sand sane sang sank saps sash sate save
saws says scab scan scar seal seam sear seas seat seed seek seem seen seep seer sees self sell send
sent sets sewn sews sham shed shin ship shod shoe shoo shop shot show shun shut sick side sift sigh
sign silk sill silo silt sine sing sink sins sips sire sirs site sits size skid skim skin skip skis
skit slab slag slam slap slat slaw slay sled slew slid slim slip slit slog slop slot slow slug slum
slur smog smug snag snap snip snit snow snub snug soak soap soar sobs sock soda sofa soft soil sold
sole solo some song sons soon soot sore sort soul soup sour sown sows spam span spar spas spat sped
spin spit spot spry spud spun spur stab stag star stay stem step stew stir stop stow stub stud stun
subs such sued sues suet suit sulk sums sung sunk suns sure surf swab swam swan swap swat sway swim
tabs tack tact tags tail take tale talk tall tame tamp tang tank tans tape taps tars tart task taut
taxi teak teal team tear teas teem teen tees tell temp tend tens tent term tern test text than that
thaw them then they thin this thud thus tick tide tidy tied tier ties tile till tilt time tine tins
tint tiny tips tire toad toes toga toil told toll tomb tome tone tons took tool toot tops tore torn
toss tote tots tour tout town tows toys tram trap tray tree trek trim trio trip trod trot true tsar
tuba tube tubs tuck tuft tugs tuna tune turf turn tusk twee twig twin type undo unit upon urge urns
used user uses vain vale vane vans vary vase vast vats veal veer veil vein vent verb very vest veto
vets vial vice view vile vine visa void volt vote vows wade wage wags wail wait wake walk wall wand
wane want ward warm warn warp wars wart wary wash wasp wave wavy ways weak wean wear webs weed week
weep weld well welt went wept were west what when whim whip whom wick wide wife wigs wild will wilt
wily wind wine wing wink wins wipe wire wiry wise wish wisp with wits woke wolf wont wood wool word
wore work worm worn wove wrap wren yaks yams yard yarn yawn year yell yelp yoga yoke yolk yore your
zaps zeal zero zest zinc zips zone zoom zoos

abode abort about above aches acids acorn acres acted actor acute adder adore after again agent
agree ahead aided aides aimed aired aisle alarm album alert alien alike alive allow aloft alone
along aloud altar alter amber amble amend among ample angel anger angle angry ankle apart apple
apron arena argue arise armed arose array arrow ashen ashes aside asked aster atone aunts avert
avoid await awake award aware axles babes bacon badge bagel bails baits baked baker bakes bales
balls bands bangs banjo banks barbs bards bared barge barks barns baron bases basic basin baste
batch bathe baths baton beach beads beaks beams beans beard bears beast beats beeps beers beets
began begin begun being bells below belts bench bends berry bikes bills binds birds birth bites
black blade blame bland blank blare blast blaze bleak bleat bleed blend bless blimp blind blink
bliss block blond bloom blots blown blows bluer blues blunt blurs blurt blush board boars boast
boats boils bolts bonds boned bones bonus books booms boost booth boots bored bores borne bound
bowel bowls brace brags braid brain brake brand brash brass brats brave brawl brawn bread break
breed brews briar brick bride brief brims brine bring brink brisk broad broil broke brook broom
broth brown brows brunt brush brute bucks bugle build built bulbs bulls bumps bunch bunks buoys
burns burnt burst cabin cable cafes cages cakes calls calms camel camps canal candy caned canes
canoe caper capes cards cared cares caret cargo carob carol carry carts carve cases caste casts
catch cater cause caves cease cedar cells cents chain chair chalk champ chant chaps charm chart
chase chats cheap cheat check cheek cheer chefs chess chest chews chick chief child chill chime
chins chips chirp choir chops chord chore chose chunk churn cider cited cites civic claim clamp
clams clang clank clans claps clash clasp class claws clean clear cleat click cliff climb cling
clink clips cloak clock clogs clone close cloth clots cloud clove clown clubs clues clump coach
coals coast coats cobra cocoa coded codes coils coins colas colts combs comes comet comic cones
cooks cools coops copes coral cords cored cores corks corny costs couch cough could count court
cover coves crabs crack craft crags cramp crams crane crank crash crass crate crave crawl craze
crazy creak cream creed creek creep crept crest crews cribs cried cries crime crisp croak crock
crone crook crops cross crowd crown crows crude cruel cruet crumb crush crust cubes curbs curds
cured cures curls curse curve daily dairy daisy dales dames dance dared dares darts dated dates
dawns deals dealt deans dears death debts debut decaf decal decks decor deeds deity delay delta
demos denim dense dents depth desks deter devil dials diary diced diets dimes dimly dined diner
dines dirty ditch diver dives dizzy docks dolls domes donor doors doses dotes dough doves dozen
dozes draft drags drain drake drank drape drawl drawn draws dread dream dress dried drier drift
drill drink drips drive drone droop drops drove drown drums dryer ducks duels duets dukes dumps
dunes dusts dusty eager eagle earls early earns earth eased easel eases eaten eater edged edges
edits eerie eight elate elbow elder elect elves ember emits empty ended enemy enjoy enter entry
equal erase erect error ether event every exact exams exits extra fable faced faces facts faded
fades fails faint fairs fairy faith fakes falls false famed fancy fangs fared fares farms fatal
fated fates fault fawns fears feast feats feeds feels fence ferns ferry fetch fever fewer fiber
field fiend fiery fifth fifty fight filed filer files fills films final finds fined finer fines
fired fires firms first fists flags flair flake flame flank flaps flare flash flask flats flaws
fleas flees fleet flesh flick flier flies fling flint flips flits float flock flood floor flops
flour flown flows flung flush flute foals foams foamy focal focus foils folds folks fonts foods
fools force forge forks forms forth forts forty forum found fowls frail frame frank freak freed
fresh frets fried fries frill frock frogs front frost froth frown froze fruit fuels fumes funds
funny fuses gains gaits gales gamer games gangs gapes gasps gated gates gazed gazes gears genes
genie genre germs ghost giant gifts gills girls given gives glade gland glare glass glaze gleam
glean glide glint gloat globe gloom glory gloss glove glows glued glues gnats goals goats going
goner gongs goose gorge gowns grabs grace grade grain grams grand grant grape graph grasp grass
grate grave gravy graze great greed green greet grids grief grill grime grind grins gripe grips
groan groom gross group grove growl grown grows grubs grunt guard guess guest guide guilt gulfs
gulls gulps gusts habit hails hairs hairy halls halos halts hands handy hangs happy hardy hares
harms harps harsh haste hasty hatch hated hater hates hauls haunt haven hawks heads heals heaps
heard hears heart heath heats heave heavy hedge heels heirs hello helps hence herbs herds heron
hides hikes hills hinge hints hired hires hives hoard hoist holds holes homes hones honey honks
hoods hooks hoops hoots hoped hopes horde horns horse hoses hosts hotel hound hours house hover
howls hulls human humid hunts hurls hurry hurts hymns icons ideal ideas idler idols image inert
infer inlet inner input inset inter irate irons isles issue items ivory jails jeeps jelly jewel
joins joint jokes jolly jolts judge juice juicy jumps kayak keels keeps kicks kilns kilts kinds
kings kites knead kneel knees knife knits knobs knock knots known knows label laced laces lacks
laden ladle lager lairs lakes lambs lamps lance lands lanes lapse large larks laser lasts latch
later lathe laugh lawns layer leads leafy leaks leans leant leaps leapt learn lease leash least
leave ledge legal lemon lemur lends level lever liars licks lifts light liked liken likes limbs
limes limps lined linen liner lines links lions lists lithe lived liver lives livid llama loads
loans loath lobes local locks lodge lofts loner looks looms loops loose loots lords loser loses
loved lover loves lower loyal lucky lumps lunar lunch lunge lungs lured lures lurks lutes madam
magic maids mails mains major maker makes males malls malts manes manor maple march mares marks
marry marsh marts masks mason masts match mated mates maybe mayor mazes meals means meant meats
meaty medal meets melon melts memos mends menus mercy merge merit merry mesas metal meter metro
might miles mills mimed mimes mince minds mined miner mines minor mints minus mirth miser mists
misty mites mixed moans moats mocks model modes moist molar moles money monks month moods moons
moors moose moral mossy motel moths motor mound mount mouse mouth moved mover moves movie muddy
mules muses music muted nails naive named names napes nasal nasty naval navel nears necks needs
nerve nests never newer newts nicer niece night noble nodes noise noisy nomad nooks north noses
notch noted notes nouns novel nurse oaken oasis oaths obeys oboes ocean ocher offer often ogres
oiled older olive omens omits onion onset opals opens opera opted orbit order organ other otter
ought ounce outer ovals ovens overt owing owned owner paced pacer paces packs pacts paged pages
pails pains paint pairs paled paler pales palms panel panes pangs panic pants paper pared pares
parks parry parse parts party pasta paste patch patio pause paved paves pawns peace peach peaks
peals pearl pears pecks pedal peeks peels peeps peers pelts penny perch peril perks pests petal
phase phone phony piano picks picky piece piers pikes piled piles pills pilot pinch pined pines
pinks pinto pints piper pipes pitch pivot pizza place plaid plain plait plane plank plans plant
plate plays plead pleas pleat plied plier plods plots plows pluck plugs plume plump plums plush
poach poems poets point poise poked poker pokes polar poles polka polls ponds pools porch pored
pores ports posed poser poses posts pouch pound pours pouts power prams prank prawn prays press
price pride pried prime print prior prize probe prods prone proof props prose proud prove prowl
prune puffs pulls pulse pumps punch punts puppy purer purrs purse quack quake quart queen quest
quick quiet quill quilt quips quite quote raced racer races racks radar radio rafts raged rages
raids rails rains rainy raise raked rakes rally ramps ranch range ranks rants rapid rasps rated
rates ratio raved raven raves reach react reads ready realm reams reaps rears rebel rebut recap
reeds reefs reels refer regal reign reins relay relic remit remix rents repay repel reply reset
resin rests retro revel rider rides ridge rifle rifts right rigid riled rinds rings rinks rinse
riots ripen riper risen riser rises risks rites rival river rivet roach roads roams roars roast
robed robes robin robot rocks rocky rodeo rogue roles rolls romps roofs rooks rooms roost roots
roped ropes roses rouge rough round rouse route routs roved rover roves rowdy rowed royal ruins
ruler rules runes rungs rural ruses rusts rusty sable sacks sadly safer sagas sages sails saint
salad sales salon salts salty salve sands sandy sated satin sauce saucy saved saver saves scald
scale scalp scamp scans scant scare scarf scars scary scene scent scion scold scone scoop scope
score scorn scour scout scowl scram scrap screw scrub seals seams sears seats seeds seedy seeks
seems seeps seize sells sends sense sepia serum serve setup seven sever shade shady shaft shake
shale shall shame shape shard share shark sharp shave shawl sheaf shear sheds sheen sheep sheer
sheet sheik shelf shell shied shift shine shins shiny ships shire shirt shock shoes shone shook
shoot shops shore shorn short shots shout shove shown shows shred shrew shrub shrug shuts sided
sides siege sifts sighs sight signs silks silky sills silly silos since sinew singe sings sinks
siren sires sited sites sixth sixty sizes skate skids skied skier skies skill skims skins skips
skirt skits skull slabs slack slain slams slang slant slaps slash slate slats sleds sleek sleep
sleet slept slice slick slide slime slimy sling slink slips slits slogs sloop slope sloth slots
slows slugs slump slung small smart smash smear smell smelt smile smirk smite smock smoke smoky
snack snags snail snake snaps snare snarl sneak sneer snide sniff snipe snips snoop snore snort
snout snows snowy snubs soaks soaps soars sober socks sodas sofas soils solar soles solid solos
solve sonar songs sonic sores sorry sorts souls sound soups south sowed space spade spams spans
spare spark spars spate spawn speak spear speck speed spell spelt spend spent spice spicy spied
spiel spies spike spill spilt spine spins spiny spire spite spits splat split spoil spoke spoof
spook spool spoon spore sport spots spout sprat spray spree sprig spuds spurn spurs spurt stabs
stack staff stage stags staid stain stair stake stale stalk stall stamp stand stank stare stark
stars start stash state stave stays stead steak steal steam steed steel steep steer stein stems
steps stern stews stick stiff stile still stilt sting stink stint stirs stoat stock stoic stoke
stole stomp stone stony stood stool stoop stops store stork storm story stout stove strap straw
stray strew strip strum strut stubs stuck studs study stuff stump stung stuns stunt style sugar
suite suits sunny super surfs surge swamp swans swaps swarm swats sways swear sweat sweep sweet
swell swept swift swims swine swing swipe swirl swoop sword swore sworn swung syrup table tacks
tails taken taker takes tales talks tamed tamer tames tanks taped taper tapes tardy tarot tarts
tasks taste tasty taunt teach teams tears teary tease teens teeth tells tempo tends tenet tenon
tenor tense tenth tents tepid terms terns terse tests texts thank thaws their theme there these
thick thief thigh thine thing think third thorn those three threw throw thumb ticks tidal tides
tiers tiger tight tiled tiles tilts timed timer times timid tinge tinny tints tired tires title
toads toady toast today toils token tolls tombs tomes toned toner tones tonic tools tooth toots
topic torch torso total touch tough tours towed towel tower towns toxic trace track trade trail
train trait tramp trams traps trash trawl trays tread treat trees treks trend trial tribe trick
tried tries trill trims trios tripe trips trite troll troop trots trout trove truce truck truer
truly trump trunk trust truth tubas tuber tubes tucks tufts tulip tunas tuned tuner tunes turns
tutor tweak tweed tweet twice twigs twine twins twirl twist types uncle under undue unfit union
unite units unity unlit untie until unwed upper upset urban urged urges usage users usher using
usual utter vague vales valet valid value valve vanes vapor vases vault veers veils veins vents
verbs verge verse vests vexed video views vines viola viper viral visit vital vivid vocal voice
volts voted voter votes vowed vowel waded wades wafer waged wager wages wagon wails waist waits
waive waken wakes walks walls waltz wands waned wanes wants wards warms warns warps warts wasps
waste watch water waved waver waves wears weary weave wedge weeds weeks weeps weigh weird wells
whale wheat wheel where which while whine whips whirl whisk white whole whose wicks widen wider
width wield wills wilts wince winds windy wines wings winks wiped wiper wipes wired wires wiser
wisps witch woken woman women woods woody words wordy works world worms worry worse worst worth
would wound woven wraps wrath wreck wrens wrest wring wrist write wrong wrote wrung yacht yards
yarns yawns yearn years yeast yells yelps yield yodel yokes yolks young yours youth zebra zones

abodes acorns across actors adders adores agents aisles alarms albums alerts aliens almost altars
alters always ambles amends angels angers angled angles animal ankles answer antler apples aprons
around arrows artist ascent asides asleep aspire assert asters badges bagels bakers bakery ballet
banjos banner barely barges barley barons basins basket bastes batons battle beacon beards beasts
begins beware binary blades blames blanks blares blasts blazes bleats bleeds blends blimps blinks
blocks blooms boards boasts boosts booths border bother bounds braces braids brains brainy brakes
branch brands braves breads breaks breath breeds brides bridge bright brings broken brooks brooms
browns browse bubble bucket bugles builds bursts button cabins cables camels canals candle canoes
canter capers carols carpet carted carves castes castle caters causes cedars cellar center chains
chairs chalks champs chants charge charms charts chases chaste cheats checks cheers cheery cheese
chests chicks chills chilly chimes chirps choirs chords chores ciders circle claims clamps clangs
clanks clasps cleans clears cleats clever clicks cliffs climbs clings clinks cloaks clocks clones
closed closes clothe cloths clouds cloudy cloves clowns clumps coasts coated comets corals corner
cornet counts course courts covers cradle crafts cramps cranes cranks crated crater crates craves
crawls creaks creams creamy create credit creeds creeks creeps crests crimes crisps croaks crooks
crowds crowns crumbs crusts curses curves dances danger dealer dearth decent deltas denier depart
desert design detail diaper diners dinner direct divers donors drafts dragon drains drakes drapes
drawer dreads dreams dreamy drifts drills drinks driver drives drones droops droves during eagles
earned earthy easels easier eaters editor elbows elders eleven embers endear engine enlist enters
escape estate events except expect fables faints fairly family famous fasten faster father feasts
fences fibers fields fiends fights filers filter finale finder finger flairs flakes flames flanks
flares flasks fleets flicks fliers flight flings flints floats flocks floods floors flours flower
flutes forces forest forges forums founds framed frames friend fright fronts frosts frosty frowns
frozen fruits gander garden gentle ghosts giants ginger glades glands glares glazes gleams gleans
glides glints globes gloves golden goners graces grades grains grants grapes graphs grasps grated
grates graves grazes greets grills grinds gripes groans grooms ground groups groves growls grunts
guards guests guides hammer hatred havens hearth hearts hearty heater hedges height herons hinges
hoists honest hornet horses hotels hounds houses hovers hungry images indeed inlets insect inside
island itself jewels joints judges juices kitten kneads kneels knocks labels ladder lament lances
lasers lately latent latest latter laughs layers leader learns leased leases leaves ledges lemons
lemurs lesson letter levels levers lights liners listen lively livers llamas lodges lonely looped
looted lovely lovers lustre majors makers manors mantel mantle maples marble marine market masons
master mating matter medals medium melons mental merits metals meteor meters middle mighty miners
minors minute mirror misers mister models modern monkey months morals motels mother motors mounds
mounts mouths myself nature navels nectar needle nerves neural nicest nights noises notice novels
number nurses oceans offers olives onions operas option orange orbits orders organs otters ounces
owners paints paired panels papers parcel parent parrot parses parted passed pasted pastel pastes
pauses pearls pedals pencil people pepper perils petals phases phones phrase pianos pieces pilots
pipers pirate pivots placed places plains planed planes planet planks plants plated plates player
pleads please pleats plucks plumes pocket points poodle pooled poster potion pounds powers praise
pranks prawns preach prefer pretty prices prides priest primes prince prints prizes probes proses
proved proves prowls prunes puddle pulses purple purses quacks quakes queens quests quiets quills
quilts quotes rabbit racers radars radios raises ranger ranges ransom rasped rather ravens reacts
reader realms reason rebels recall recant recede recipe redder redraw regard reheat reigns relate
relays remain remits remote rental repaid repair repels report rescue resign resist result retail
retain retina return revels revile reward ribbon riders ridges rifles rights rinsed rinses ripens
rising rivers roasts robins robots rocket rodeos rogues roosts rounds routes rovers royals rulers
rusted rustle sacred saddle safety sailor saints salads salmon salted sample saucer sauces scales
scalps scarce scared scares scenes scents scolds scones scoops scopes scored scores scorns scouts
scowls scrams scrape scraps scream screen screws scrubs sealed search season seated second secret
secure seldom select senate senses serene served serves settle severe shades shadow shakes shames
shaped shapes shards shared shares sharks shaves shears sheets shells shifts shines shirts shiver
shocks shoots shores shorts shouts shovel shoves shower shrink shrubs shrugs sights signal silent
silver simple singer sirens sister skates skills skirts skulls slants slated slates sleeps sleepy
sleeve slices slider slides slight slings sliver sloops slopes slower slumps smarts smears smells
smiled smiles smites smokes smooth snacks snails snakes snares snarls sneaks sneers snoops snores
snorts snouts soften softer solves sorted sounds source spaces spades spared spares sparks sparse
speaks spears speeds spells spends spices spider spikes spills spines spiral spires splint spoils
spoken spokes spools spoons spores sports spouts sprain sprang sprays spread sprigs spring sprint
sprite sprout sprung square stable stacks stages stains stairs stakes stalks stalls stamps stands
staple starch stared stares starry starts starve states statue staves steady steaks steals steams
steamy steeds steels steeps steers sticks stiles stills stilts stings stinks stints stoats stocks
stones stools stoops stored stores storks storms stormy stoves strain strait strand straps straws
strays streak stream street stress strict stride strike string stripe strips strive strode stroke
stroll strong struck strums strung stumps stunts styles subtle sudden sugars suites summer sunset
supper swamps swarms swears sweats sweeps sweets swells swings swirls switch swords tables tablet
tailor talent taming tapers tastes teased teases temple tenors thanks themes things thinks thirst
thorns though thread threat threes thrill throat throne thrown throws thumbs ticket tigers timber
timely timers tinsel titles toasts tokens toners toward towers traced traces tracks trades trails
trains traits tramps trance travel treads treats treaty trends trials tribes tricks trifle trills
trolls troops trouts truces trucks trumps trunks trusts trusty truths tulips tuners tunnel turtle
tutors twelve twenty twines twirls twists twitch uncles united unites unreal unseen untied unties
ushers values valves vapors verses vetoes videos viewer violas violin vipers visits voices voters
vowels wafers wagers wagons waists waiter walnut wander warden warmed warmer warned wastes waters
wavers weasel weaves wedges weight whales wheels whines whirls whites wields winces window winter
wizard wonder worlds wounds wreath wrecks wrists writer writes yachts yearns yeasts yellow yields
zebras

allergy animals another answers antlers article auction ballets banners baskets battles beacons
breathe bridges bubbles buckets buttons candles canters carpets castles caution centers chapter
charges cheater cheeses circles claimed corners cornets courses cradles craters creates credits
dangers dealers decimal deliver deserts designs dessert details diapers dinners directs discern
dragons drawers earnest earring eastern editors engines enlists escapes fanfare fathers filters
fingers flowers forests friends gallery ganders gardens general gingers hammers hectare insects
islands kitchen kittens ladders lantern largely leaders lessons letters lighter listens mantels
mantles marbles markets masters meaning medical mentors meteors minutes mirrors misters monkeys
monster mothers nearest nectars needles notices numbers options oranges orchard painter panther
parcels parrots parsley parties pastels pencils peppers pertain pirates planets planter plaster
players pockets posters potions praises present priests printer puddles rabbits rangers readers
recipes recital remains repaint repairs reports reprint rescues reserve resting results retails
reverse reviled rewards ribbons rockets rotates saddles sailors salmons saltier saucers screams
screens seasons secrets section secures senator serpent setting shadows sharpen shivers shovels
showers signals silvers singers sisters sliders sorting sparkle spiders spirals splints spreads
springs sprints sprites sprouts stables stapler staples staring startle statues stinger storing
strains strands strange streams streets stretch strides strikes strings stripes strokes strolls
summers suppers tablets tailors teacher temples terrain testing thicken threads thrones thunder
tickets timbers tinsels toaster trainer trances treason trifles trumpet tunnels turtles violins
walnuts wanders wardens weasels weather whisper windows winters wizards wonders wreathe

alerting altering creation desserts integral pastries planters plasters reaction relating starling
starting sterling stranger stressed toasters triangle trombone trumpets
