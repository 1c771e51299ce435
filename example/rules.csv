before,after,at_least,at_most
birth,hire,15 years,70 years
hire,promotion,,
hire,leave,,
