// The challenges that "New challenge" deals. Only about one random challenge in forty is fit to be
// dealt, so these were found beforehand, by drawing pairs and bolts until enough passed. deck.tests
// says what's fit, and checks every one.
import ./bolts { Challenge }
import ./link

const deck: List<Challenge> = links.words()
  .list()
  .map(text => link.parse_challenge(text) else panic("{text} isn't a challenge"))

pub fn left_after(had: [Challenge]) -> List<Challenge> {
  deck.filter(challenge => not had.has(challenge))
}

const links = """
  117-61_xxxBxxxxxxABx 148-25_AxxxxAxxxxxBx 16-157_xxxxxxxAxxAAx 173-62_xxABxxxxxAxxx
  174-26_xxBBxxxBxxxxx 237-61_xAAxxBxxxxxxx 238-51_AxxBxxxAxxxxx 25-318_xxBxxxxBxxxAx
  25-473_xxxAxxBxxAxxx 25-481_xBxxxxBxxAxxx 252-27_xxABxxxxxxxxA 26-272_xxxxxxxABxAxx
  27-271_xxBxxxxxxxxAB 271-26_xxxxxBxxxBxBx 283-16_xxxxAxxxAxxxA 337-15_xxxxxBxxAxxxA
  36-273_xxBBxxxxxxxAx 36-371_xxxxxxxxxABAx 36-723_xAxxxxxxBxxAx 517-36_xxBxxxxxxxxAB
  63-217_xABxxxAxxxxxx 63-552_xxxxAxxxxBxBx 631-27_AxxxBxxxxxxBx 822-72_xBxxBxxxxxxxA
  1816-36_xxxBBxxxxxxBx 2136-72_ABxxxxxBxxxxx 236-814_xxxxxxxAxxBBx 2734-52_xxxxxxAAxxxBx
  345-832_BxxxxAxBxxxxx 36-7321_xxxABxxxxxAxx 3814-42_xxABxxAxxxxxx 41-1836_xxxxAAxxxxxxB
  4134-81_xxxxxxxBAxxBx 45-7244_xxxAxxBxxxAxx 61-1257_BxxxxxBxxxxxB 6154-81_xBxxxxAxxxxxA
  7711-62_xBAxxxxBxxxxx 811-147_xxAxxxxBxBxxx 813-282_xxxxxxxAxxxBA 821-273_xBABxxxxxxxxx
  822-327_xxxxxAAxxxxBx 831-463_AxxxxxxxxAxBx 8313-45_AxxxAxBxxxxxx 118-1435_xxxxAxxBAxxxx
  118-1664_BxxxAxxxxxxxA 1248-148_BxxAxxxxxxAxx 1248-238_xxxxAxBxxxxAx 13571-36_xBxBxxxxxxxxA
  136-8233_xxxxxAxxxBxAx 137-2417_xxAxxxxBxxAxx 14118-62_xBxxAxxxxBxxx 148-1337_xBxxxxBAxxxxx
  148-1426_xAxxxBxxxxxAx 148-3812_AxxBxxxxAxxxx 1535-228_xAxxAxxAxxxxx 1538-137_BxxxxBxxxxxxB
  1615-184_xxxxxxBBxAxxx 1618-164_xxxBxxxBAxxxx 1644-841_xxBxAxxxxxxxB 174-2182_AxxxxxxBxBxxx
  1761-832_xAxxxxxxxAxxB 181-2646_xxxxxBxxxBAxx 183-1713_xAxxxxxBxxxBx 183-1841_xxxxxxAAAxxxx
  184-2528_xxBxxxxxxxAxA 184-6251_xBxxBxxxxxxxA 217-1647_xxAxAxxAxxxxx 218-1811_xxxBxBAxxxxxx
  2228-128_xxxxxxAxxxxAB 228-3524_xBAxxxxAxxxxx 2357-464_AxxxxxAxAxxxx 2437-821_BAxxxxxxxBxxx
  247-3724_xxxBAxxBxxxxx 25-82351_xxxxBxxAxxxxB 26173-53_xxBxxxxAxxxxB 263-2338_BxxxxxxxxxBxB
  264-8113_xxxxxxBxxBxAx 271-5282_AxxxxxxxxxABx 275-2218_xxxBxxAxxxxxA 2811-617_xxxBBxxxxxAxx
  28136-43_xxAxxxxAAxxxx 31118-63_xxxxAxxxxBAxx 316-6172_xxxAxABxxxxxx 317-2518_xBxxBxxxxxxBx
  318-3426_xxxAABxxxxxxx 326-1831_xxxxxxxABxxAx 327-5373_xxxxxxxxABAxx 32716-16_xBxAxxxxxBxxx
  3273-437_xxxxxBxxxBxxA 3273-841_xBxBxxxxxxxxB 351-5181_xAxxBxxxxxxBx 3518-452_xxBxxxxBxxxxA
  371-3318_xxBAxxxxxxxxB 4316-138_xxxxxxBAxBxxx 437-5255_xBxxxxxBxxxBx 43715-45_xxAxxxxBxAxxx
  4418-128_xxxxBxBxxxAxx 4456-742_BxBxxxxAxxxxx 45-35281_AxxxxxxxBBxxx 471-3283_BxxxxxxxAxxAx
  4715-712_xxBxxxAxxxxAx 472-3724_xxxxxxxxAxAxA 481-1417_xAxxxxxxxxAxA 515-1843_BxxxxxAxBxxxx
  5253-184_xAxxxxxxxAxBx 526-5262_xxBxxABxxxxxx 53-14428_xAxxxxAxxAxxx 5372-227_xxxxxxxxxxABA
  541-6272_xxxxxxxBBxxAx 562-8134_ABxxxBxxxxxxx 563-2228_xxxxxxBxBxAxx 571-2272_xAxxxxAxxxBxx
  61624-72_xxxxBAxxxxxAx 6171-317_BxAxxxxxxxxxB 6241-283_xAxxxxxBxxxAx 6273-641_xxxxAxxxxAxAx
  661-1184_xxxxxxAxAxxxB 661-3473_xABxxxAxxxxxx 671-1172_xxxxBxxxBxxAx 7144-256_AxBxxxxxxxxBx
  722-3328_xxBxxBAxxxxxx 7234-138_xxxxxxBxxxBxB 7243-662_BxxAxxxxBxxxx 7263-136_xxxxxxBxxxxAB
  7332-167_AxxBxBxxxxxxx 7452-281_BxxxxxxxAxBxx 81132-16_xBxxxBBxxxxxx 8144-283_xxxxBxxxxxAxA
  8153-118_xxxAxxxxxxBAx 8162-135_xBAxxxxxxxxAx 821-1356_AxxxAxxBxxxxx 8241-435_xBxxxxAAxxxxx
  83422-15_xxxxxxAxxAAxx 841-2733_ABxxxxBxxxxxx 13816-731_xxxxxxxxxxBBA 156-72631_xAxBxxxxxxxAx
  16518-632_xxxBxBxBxxxxx 17214-742_xAxxBxBxxxxxx 1811-8141_AxxxxxxxxBxAx 1822-4562_AxxxxxxxAxAxx
  2128-6442_xxxBxxAxxAxxx 21528-172_xxxxAxxxxBxBx 21816-621_AxxxxBxxxxxxA 22438-643_xBxxxxBxBxxxx
  2374-1832_xxxAxABxxxxxx 2437-6236_xBxxxxABxxxxx 256-25275_xxxxxxAxxBxBx 2641-5381_xxxxxxAxxBxBx
  2711-6364_xxxBBBxxxxxxx 2724-8111_AxxxxxxxAxxBx 2731-6461_xBxxxBxxxxxBx 3182-7117_xAxxBxxxxxBxx
  3228-8214_BBxxxxBxxxxxx 3327-2281_AxxxxxxBxxAxx 3371-5723_xxxxxxBxBxxAx 3374-1842_xxBAxxxxxxBxx
  3447-8112_xxxxxxxBABxxx 3454-1843_xxBxxAxxxBxxx 35245-831_xxxAxxxBBxxxx 3627-7322_xxBxxxxxBxxAx
  414-51181_xAxxxxxxxABxx 418-37524_AxAxxBxxxxxxx 4227-7342_xxxxAxAxxxAxx 44325-831_xAxxxAxxxxxAx
  4515-8111_xxBAxxxxxAxxx 4555-3427_xAxxBxBxxxxxx 4555-7136_xxBxxxBxxxBxx 461-22418_xxxxxxBxxxxAB
  4723-2283_xxxxxBxBxxxxA 4734-1824_xxxxBxxxAxBxx 4751-1833_xxxxxAAxAxxxx 5118-7243_AxxxxxxBxBxxx
  51372-635_xxxxAxAxxxBxx 51825-811_xxxAAxxAxxxxx 51843-354_xxxxxxxAAxxBx 5251-4437_xxxxxAxBxxxBx
  5317-5165_xAAxxxxxAxxxx 5355-1842_xxxAxxBBxxxxx 5413-1638_xxxxxxxAxxBAx 5463-2138_BxxxxxBAxxxxx
  6144-2841_xxxxBxBxBxxxx 6183-1731_xxBABxxxxxxxx 6221-1538_xAxBBxxxxxxxx 6315-8332_xxxAxxBxxBxxx
  6342-3417_xxxAxxxxBxBxx 6433-1744_xxxAxxxxxABxx 644-35572_xBBxxxBxxxxxx 7152-5336_xxxxxxxxBAxxB
  723-14815_xxBxxxxxBAxxx 7434-3812_xABxxAxxxxxxx 7521-4625_xxxxxxABAxxxx 8112-3546_xxBxxxAxxBxxx
  8221-1663_xBxxxxAxxxxxA 8224-1445_xxxxxxxxAxAxA 8232-3345_xxAxAxxxxxxBx 8251-1225_xBxAxxxxxxxBx
  82511-262_xxxxxBxxxxxBA 831-14546_xxxAxxxxxAxBx 1248-62645_xxxxxxAxAxxBx 1334-71815_xBxxxxxxxAxAx
  1372-62813_xxxxAxxxxBAxx 16381-5714_BxxAxAxxxxxxx 1721-61744_xxxxxxxxxxBBA
  1752-82351_xxxxxxxBxxBxB 1813-43621_xAAxxxxxxBxxx 1823-45172_xxxAxBxxAxxxx
  1825-62311_xxxBxxxxxxxAA 21556-1184_BxxxxxxxBAxxx 21813-3274_xAxxxxxxxxBAx
  2255-71821_xxxAxxxxxxBxB 2363-48181_AxAxxxxxxxAxx 24154-3382_xxBxxxxxxxBBx
  2425-34813_xxBxxxxxxAxBx 25741-3814_xxxxxxxxAxAxB 3256-33381_xxBxxxxABxxxx
  3283-47114_xBxxBxxxxxBxx 3415-71832_xBxxxxAxxxxAx 34227-2181_xxxxBxxxxxxBB
  34361-3736_xxxxxxxBAxxBx 3517-34262_xxxxxBABxxxxx 36462-1471_BxxxxxxAxxBxx
  4118-32562_xxABxxxxxxxxA 4173-53481_xxxxxxxxAxAxA 4181-34127_xxxxxxBxxxAxA
  4181-46341_xBxxxxAxAxxxx 4182-81434_xxxBxBAxxxxxx 4813-14283_xxxxAxxxBxxxB
  5317-64355_xxxxxAxxxxABx 53615-8422_xxxxxAxAxxBxx 54417-4716_xxxAxAxxBxxxx
  5455-18333_BBxxBxxxxxxxx 6274-21247_xxxxBxxxxABxx 6416-23282_xxAAxxxxBxxxx
  72472-4226_xAxxxAxxBxxxx 75531-4327_xxxxxxxBxxxBA 83711-5175_xxxABxxxxxxxB
  12185-54316_AxxxxxAxxAxxx 15136-51813_xxxxAxxBAxxxx 15266-36418_AxxxAxxxxxxxA
  44625-46265_xxAxxBxxxxxxA
  """
