# Psalm 117
1 O praise the ^Lord, all ye ^heathen; * ^praise him, all ye ^nations.
2 For his merciful ^kindness † is ever more and more to^wards us; * and the truth of the Lord endureth for ^ever.
