// The widths of letters beyond ASCII, in hundredths of the font's size. This has the Latin, Greek
// and Cyrillic letters and their punctuation, and the widest letters of other scripts. A letter
// with an accent is only here if that makes it wider.
//
// They were measured in Chromium, in Liberation Sans, which has Arial's widths, or in DejaVu Sans
// where it lacks the letter. Each is rounded up, far enough that bold print is at most a tenth
// wider. slow/letters.py checks them.
const rows: List<(Int, Text)> = [
  (28, "\u{a0}ıłſƚȷɉɟɨɭΙιϳІіјӏ‘’‚"),
  (32, "ŧƗǀǃǏȈȊɈʝʻʼͿӀḬḮḷḹỈỊῘῙ"),
  (36, "\u{ad}ľƖƪɩʃʄʆḟẛẜẝἰἱἲἳἴἵἶἷὶῐῑῒῖῗ"),
  (40, "ªºƫƭɪɫʇʈгԦԧԨԩԪԫԬԭԮԯṫṭṯṱẗỼỽỾỿἸἹ"),
  (44, "ŀťȑȓɍɹɺɻɼɽΊτґṙṛṝṟ"),
  (48, "ǂǉȴȶɂʅεζξϝзктỻῚ“”„"),
  (52, "ĳĸƾǁɬʔʕʖʗʟʡʢʬʭͺγκλνςЈсухэєѕҐἾἿ"),
  (56, "«»ðþđħĿŁŋƈƒƨƶƺȝȥȼȽȿɀɔɕɛɜɾɿʂʐʑͻͼͽΓδηθουχϯϲГавеинопрчьяђћџѯѳҁҕҙҫӟӭӷԑἐἑἒἓἔἕὲ–"),
  (60, "µƑƙƛƹƽǩȳɏɐɣɤʋʌʎʒʓʙͱαβμρϛϜКбдлцҍғҭүұҳҷҹӌӡӯӱӳӵӻӽӿԁԇḱḳḵṽṿẋẍẏẙỵỷỹἼἽὐὑὒὓὔὕὖὗὺῠῡῢῦῧ"),
  (64, "ßøŦƀƃƅƌƍƎƐƞơƥƧƩƬƮưƻƿǎǒǔǖǘǚǜǝǟǡǥǧǫǭǵǹȁȃȅȇȍȏȕȗȜȟȣȧȩȫȭȯȱȾɁɆɇɋɎɑɒɓɖɘəɡɢɥɦɧɴɵʀʁʉʊʏʧΖΣ"),
  (64, "ΤσϐϑϙϡϧϩϫϭϮϱϵϷϸϼЗТУѫѮҎҏҔқҝҟҬҮҰһӄӑӓӗәӧөӶԐԓԛԟḁḃḅḇḋḍḏḑḓḕḗḙḛḝḡḣḥḧḩḫṅṇṉṋṍṏṑṓṕṗṳṵṷṹṻẖẚ"),
  (64, "ẟạảấầẩẫậắằẳẵặẹẻẽếềểễệọỏốồổỗộớờởỡợụủứừửữựἠἡἢἣἤἥἦἧἺἻὀὁὂὃὄὅὴὸᾐᾑᾒᾓᾔᾕᾖᾗῂῃῆῇῤῥ"),
  (68, "ÞďŉƤƷƸƼɞɲɳɸʚʜʞʫʮʯͰͳͷΑΒΔΕΚΛΞΡΥΧφϏϕϗϚϞϟϥϰϻЅАБВДЕЛРХЧЬжъѣѵҋҒҘңӃӆӈӞӠӣӥӺԆԍἀἁἂἃἄἅἆἇὰᾀᾁ"),
  (68, "ᾂᾃᾄᾅᾆᾇᾰᾱᾲᾳᾴᾶᾷῄ"),
  (72, "ƂƄƆƇƋƔƦƵǷȢȤȺȻɃɅɌɗɠɮʛʪπψϒϨϬϹϽϾϿЄЏИПЭмҀҌҚҜҞҩҪҲҶҸҺӊӋӐӒӴӼӾԀԏԞԥἈἉἎἘἙᾈᾉᾎᾸᾹᾺᾼῬ"),
  (76, "ÐĐĦĲŊƁƘƝƣƲƳƴȠɄɷʠͶΗΝΠΩϤЍНСЦЯѥѻҢҽҿӇӢӤԒἏᾏ"),
  (80, "ØƉƏƓƟƱǈǌǑǤǪǬȌȎȪȬȮȰɊɝʘʨΈΏΘΟΦωϘϦϪϴОФЪыюѢѧѪѲѴҊӅӉӎӘӨԌԎԚԤṌṎṐṒẞỌỎỐỒỔỖỘỺἌὙᾌῼ"),
  (84, "ƊǇȡɚʍʦΉΜΨϖϣМфшщњѡѭѿҡҵԝẇẉẘἍἨἩὈὠὡὢὣὤὥὦὧὨὼᾍᾘᾙᾠᾡᾢᾣᾤᾥᾦᾧᾨῈῲῳῴῶῷ"),
  (88, "ƯȵɶʩͲΎϓϠϺЂЋѦѰѱҠҥҨԅԗḾṀṂỨỪỬỮỰἊἋὉὩᾊᾋᾩῪ"),
  (92, "æƠШЫљѹҗҧӂӍӝԃԖԡԣỚỜỞỠỢἜὟ"),
  (96, "œƢǊǋϢЖЩѠѤѺѾҴҼҾԉἝἮἯὌὬὮὯᾞᾟᾬᾮᾯῊῸῺ"),
  (100, "ÆŒƕƜǣȸȹɯɰɱѸӔӕԄԋԕԙԜḿṁṃἚἛὍὛὭᾭ"),
  (104, "ʣʥЊЮѩѬѽҤԂԘໜໝᓊᓝᓟᓡᓣᓥᓧᓩᴔἬὝᾜꙍꙐ"),
  (112, "ǶʤЉҖҦӁӜԈԊԠԢლᐫᐮᓉᓋᓍᓜᓞᓠᓢᓤᓦᓨᔞᔠᔢᔤᕾᕿᖀᖁᖂᖃᖄᖖᙯἪἫἭὊὋὪὫᾚᾛᾝᾪᾫ№ℳꙔꙢꙤ"),
  (124, "ǆǳѨѼԔᔝᔟᔡᔣᚄᚉᚎᚓᚘᚙⱲꙌꙦꜴꜶꟿﬓﬔﬕﬖ"),
  (144, "ǄǅǱǲᖎᖏᖐᖓᖔᙰᙳᙴᚅᚊᚏᚔꙬꚘꜲꝎ"),
  (164, "ᙱᙲᙵᙶﬗ"),
]

pub const by_char: Map<Char, Int> =
  Map.of_pairs(rows.flat_map(((width, letters)) => letters.char_list().map(c => (c, width))))
