# The words of Psalm 23
a a-gainst all and a-noint-ed art be be-fore be-side bring but can com-fort con-vert cup
days death dwell ev-er e-vil fear feed fol-low for forth full green hast he head his house
I in is kind-ness lack lead life Lord lov-ing me mer-cy my Name's no noth-ing of oil
pas-ture paths pre-pare right-eous-ness rod sake shad-ow shall shalt shep-herd soul staff
ta-ble that the them there-fore thou though through thy trou-ble val-ley walk wa-ters will
with yea

# The other words of Psalm 117
en-dur-eth hea-then him mer-ci-ful more na-tions O praise to-wards truth us ye
