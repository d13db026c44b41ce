prompt,reference
house (Haus),huːs
mouse (Maus),muːs
louse (Laus),luːs
fist (Faust),fuːst
skin (Haut),huːt
hand (Hand),hand
foot (Fuss),fuos
blood (Blut),bluot
leg (Bein),bein
neck (Hals),hals
nose (Nase),nasə
hair (Haar),haːr
eye (Auge),ougə
ear (Ohr),oːrə
head (Kopf),kopf
child (Kind),kind
brother (Bruder),bruodər
people (Leute),lyːtə
cow (Kuh),kuo
calf (Kalb),kalb
goat (Ziege),geis
sheep (Schaf),ʃaːf
cat (Katze),katsə
dog (Hund),hund
fly (Fliege),fliegə
bull (Stier),stier
bread (Brot),broːt
cheese (Käse),kæːsə
milk (Milch),milx
butter (Butter),butər
salt (Salz),salts
meat (Fleisch),fleiʃ
wine (Wein),wiːn
bean (Bohne),boːnə
bacon (Speck),spɛkː
wall (Wand),wand
window (Fenster),fɛnstər
chair (Stuhl),stuol
ladder (Leiter),leitərə
roof tile (Ziegel),tsiegəl
fire (Feuer),fyːr
barn (Scheune),ʃyːrə
cross (Kreuz),kryːtsə
sack (Sack),sakː
stick (Stock),stokː
spade (Spaten),spatə
wood (Holz),holts
tree (Baum),boum
leaves (Laub),loub
forest (Wald),wald
stone (Stein),stein
road (Strasse),straːsə
path (Weg),wɛg
rain (Regen),rɛgən
snow (Schnee),sneː
lake (See),seː
clover (Klee),kleː
ice (Eis),iːs
time (Zeit),tsiːt
evening (Abend),aːbənd
