the Lord is my shep-herd there-fore can I lack noth-ing
he shall feed me in a green pas-ture and lead forth be-side wa-ters of com-fort
