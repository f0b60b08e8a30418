<svg xmlns="http://www.w3.org/2000/svg" width="1212" height="490" viewBox="0 0 1212 490" font-family="Helvetica, Arial, 'Liberation Sans', sans-serif">
<title>Q&amp;A &lt;spring&gt;</title>
<rect width="100%" height="100%" fill="#ffffff"/>
<text x="32" y="52" font-size="24" font-weight="bold" fill="#1f2933" text-anchor="start">Q&amp;A &lt;spring&gt;</text>
<g class="summary"><text x="32" y="81" font-size="15" font-weight="normal" fill="#1f2933" text-anchor="start">Of 2 variants, 1 came out ahead and 1 is a winner. Of 1 idea, none clearly helps and none clearly hurts. Tests disagree on 1 idea.</text></g>
<text x="32" y="118" font-size="13" font-weight="bold" fill="#1f2933" text-anchor="start">Subject line</text><text x="32" y="133" font-size="11" font-weight="normal" fill="#5f6b78" text-anchor="start">test, and the control it ran against</text><text x="387" y="118" font-size="13" font-weight="bold" fill="#1f2933" text-anchor="end">Variant</text><text x="387" y="133" font-size="11" font-weight="normal" fill="#5f6b78" text-anchor="end">clicks / sent</text><text x="482" y="118" font-size="13" font-weight="bold" fill="#1f2933" text-anchor="end">Control</text><text x="482" y="133" font-size="11" font-weight="normal" fill="#5f6b78" text-anchor="end">clicks / sent</text><text x="746" y="118" font-size="13" font-weight="bold" fill="#1f2933" text-anchor="middle">Click rate advantage, in percentage points</text><text x="526" y="133" font-size="11" font-weight="normal" fill="#5f6b78" text-anchor="start">← control did better</text><text x="966" y="133" font-size="11" font-weight="normal" fill="#5f6b78" text-anchor="end">variant did better →</text><text x="1088" y="118" font-size="13" font-weight="bold" fill="#1f2933" text-anchor="end">Advantage</text><text x="1088" y="133" font-size="11" font-weight="normal" fill="#5f6b78" text-anchor="end">adjusted interval</text><text x="1110" y="118" font-size="13" font-weight="bold" fill="#1f2933" text-anchor="start">Verdict</text>
<g class="idea"><rect x="24" y="142" width="1164" height="30" fill="#eef1f4"/><text x="32" y="162" font-size="15" font-weight="bold" fill="#1f2933" text-anchor="start">Question</text><g class="ticks"><text x="526" y="162" font-size="11" font-weight="normal" fill="#5f6b78" text-anchor="middle">−4</text><text x="574.89" y="162" font-size="11" font-weight="normal" fill="#5f6b78" text-anchor="middle">−3</text><text x="623.78" y="162" font-size="11" font-weight="normal" fill="#5f6b78" text-anchor="middle">−2</text><text x="672.67" y="162" font-size="11" font-weight="normal" fill="#5f6b78" text-anchor="middle">−1</text><text x="721.56" y="162" font-size="11" font-weight="normal" fill="#1f2933" text-anchor="middle">0</text><text x="770.44" y="162" font-size="11" font-weight="normal" fill="#5f6b78" text-anchor="middle">+1</text><text x="819.33" y="162" font-size="11" font-weight="normal" fill="#5f6b78" text-anchor="middle">+2</text><text x="868.22" y="162" font-size="11" font-weight="normal" fill="#5f6b78" text-anchor="middle">+3</text><text x="917.11" y="162" font-size="11" font-weight="normal" fill="#5f6b78" text-anchor="middle">+4</text><text x="966" y="162" font-size="11" font-weight="normal" fill="#5f6b78" text-anchor="middle">+5</text></g></g>
<line x1="526" y1="172" x2="526" y2="286" stroke="#e8ebef" stroke-width="1"/><line x1="574.89" y1="172" x2="574.89" y2="286" stroke="#e8ebef" stroke-width="1"/><line x1="623.78" y1="172" x2="623.78" y2="286" stroke="#e8ebef" stroke-width="1"/><line x1="672.67" y1="172" x2="672.67" y2="286" stroke="#e8ebef" stroke-width="1"/><line x1="721.56" y1="172" x2="721.56" y2="286" stroke="#1f2933" stroke-width="1"/><line x1="770.44" y1="172" x2="770.44" y2="286" stroke="#e8ebef" stroke-width="1"/><line x1="819.33" y1="172" x2="819.33" y2="286" stroke="#e8ebef" stroke-width="1"/><line x1="868.22" y1="172" x2="868.22" y2="286" stroke="#e8ebef" stroke-width="1"/><line x1="917.11" y1="172" x2="917.11" y2="286" stroke="#e8ebef" stroke-width="1"/><line x1="966" y1="172" x2="966" y2="286" stroke="#e8ebef" stroke-width="1"/>
<line x1="770.44" y1="172" x2="770.44" y2="286" stroke="#2563b0" stroke-width="1.5" stroke-dasharray="5 4"/>
<g class="variant"><text x="32" y="188" font-size="13" font-weight="normal" fill="#1f2933" text-anchor="start">Got slugs?</text><text x="32" y="203" font-size="11" font-weight="normal" fill="#5f6b78" text-anchor="start">Apr 7, against “Slugs &amp; snails”</text><text x="387" y="188" font-size="13" font-weight="normal" fill="#1f2933" text-anchor="end">8.00%</text><text x="387" y="203" font-size="11" font-weight="normal" fill="#5f6b78" text-anchor="end">160 / 2,000</text><text x="482" y="188" font-size="13" font-weight="normal" fill="#1f2933" text-anchor="end">5.00%</text><text x="482" y="203" font-size="11" font-weight="normal" fill="#5f6b78" text-anchor="end">100 / 2,000</text><g class="bar"><line x1="775.33" y1="191" x2="962.09" y2="191" stroke="#0b7a5e" stroke-width="2"/><circle cx="868.22" cy="191" r="3.5" fill="#0b7a5e"/></g><text x="1088" y="188" font-size="13" font-weight="normal" fill="#1f2933" text-anchor="end">+3.00</text><text x="1088" y="203" font-size="11" font-weight="normal" fill="#5f6b78" text-anchor="end">+1.10 to +4.92</text><text x="1110" y="195.5" font-size="13" font-weight="bold" fill="#0b7a5e" text-anchor="start">Winner</text><text x="485" y="188" font-size="11" font-weight="normal" fill="#5f6b78" text-anchor="start">†</text></g>
<g class="variant"><text x="32" y="226" font-size="13" font-weight="normal" fill="#1f2933" text-anchor="start">Who ate it?</text><text x="32" y="241" font-size="11" font-weight="normal" fill="#5f6b78" text-anchor="start">Apr 7, against “Slugs &amp; snails”</text><text x="387" y="226" font-size="13" font-weight="normal" fill="#1f2933" text-anchor="end">2.50%</text><text x="387" y="241" font-size="11" font-weight="normal" fill="#5f6b78" text-anchor="end">50 / 2,000</text><text x="482" y="226" font-size="13" font-weight="normal" fill="#1f2933" text-anchor="end">5.00%</text><text x="482" y="241" font-size="11" font-weight="normal" fill="#5f6b78" text-anchor="end">100 / 2,000</text><g class="bar"><line x1="526" y1="229" x2="671.2" y2="229" stroke="#b8431a" stroke-width="2"/><circle cx="599.33" cy="229" r="3.5" fill="#b8431a"/></g><text x="1088" y="226" font-size="13" font-weight="normal" fill="#1f2933" text-anchor="end">−2.50</text><text x="1088" y="241" font-size="11" font-weight="normal" fill="#5f6b78" text-anchor="end">−4.00 to −1.03</text><text x="1110" y="233.5" font-size="13" font-weight="bold" fill="#b8431a" text-anchor="start">Worse</text><text x="485" y="226" font-size="11" font-weight="normal" fill="#5f6b78" text-anchor="start">†</text></g>
<g class="pooled"><line x1="32" y1="248" x2="1180" y2="248" stroke="#dfe3e8" stroke-width="1"/><text x="32" y="264" font-size="13" font-weight="bold" fill="#1f2933" text-anchor="start">Pooled</text><text x="32" y="279" font-size="11" font-weight="normal" fill="#5f6b78" text-anchor="start">2 variants in 1 test</text><text x="387" y="271.5" font-size="13" font-weight="bold" fill="#1f2933" text-anchor="end">210 / 4,000</text><text x="482" y="271.5" font-size="13" font-weight="bold" fill="#1f2933" text-anchor="end">100 / 2,000</text><g class="diamond"><polygon points="658.98,267 733.78,259 803.69,267 803.69,267 733.78,275 658.98,267" fill="#5f6b78"/><line x1="733.78" y1="259" x2="733.78" y2="275" stroke="#5f6b78" stroke-width="2"/></g><text x="1088" y="264" font-size="13" font-weight="bold" fill="#1f2933" text-anchor="end">+0.25</text><text x="1088" y="279" font-size="11" font-weight="normal" fill="#5f6b78" text-anchor="end">−1.28 to +1.68</text><text x="1110" y="264" font-size="13" font-weight="normal" fill="#5f6b78" text-anchor="start">Unclear</text><text x="1110" y="279" font-size="11" font-weight="normal" fill="#7a4f01" text-anchor="start">on average</text></g>
<g class="disagreement"><rect x="24" y="286" width="1164" height="48" fill="#fff4d6"/><text x="32" y="305" font-size="13" font-weight="normal" fill="#7a4f01" text-anchor="start">These variants disagree (their intervals don&#39;t overlap): +3.00 for “Got slugs?” in “Apr 7”, but −2.50 for “Who ate it?” in “Apr 7”. The diamond is only their average, so look for what set them</text><text x="32" y="323" font-size="13" font-weight="normal" fill="#7a4f01" text-anchor="start">apart.</text></g>
<g class="advice"><rect x="24" y="334" width="1164" height="30" fill="#eaf2fc"/><text x="32" y="353" font-size="13" font-weight="normal" fill="#1f2933" text-anchor="start">Look closer: its results disagree, so the average may hide what works.</text></g>
<g class="footnote"><text x="32" y="389" font-size="11" font-weight="normal" fill="#5f6b78" text-anchor="start">A dot is a variant&#39;s click rate minus its control&#39;s, and a diamond pools an idea&#39;s tests. Bars and diamonds span the advantages that the clicks leave plausible, and an arrow marks one that runs off the scale.</text></g>
<g class="footnote"><text x="32" y="405" font-size="11" font-weight="normal" fill="#5f6b78" text-anchor="start">A winner&#39;s interval lies wholly above zero. “Unclear” means that there&#39;s too little evidence, and not that there&#39;s no effect.</text></g>
<g class="footnote"><text x="32" y="421" font-size="11" font-weight="normal" fill="#5f6b78" text-anchor="start">The intervals are widened for 3 comparisons (Bonferroni), so that all of them hold together with 95% confidence. They rest on 1 test and 6,000 emails.</text></g>
<g class="footnote"><text x="32" y="437" font-size="11" font-weight="normal" fill="#5f6b78" text-anchor="start">† Several variants share this control group. A pooled total counts it once.</text></g>
<g class="footnote"><text x="32" y="453" font-size="11" font-weight="normal" fill="#5f6b78" text-anchor="start">The worthwhile gain is +1.00 percentage points, at the dashed line. Plans assume today&#39;s click rates, and take each idea alone.</text></g>
</svg>
