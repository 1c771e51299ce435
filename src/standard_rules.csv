before,after,at_least,at_most
birth,hire,,
hire,promotion,,
hire,transfer,,
hire,leave,,
hire,retirement,,
promotion,retirement,,
transfer,retirement,,
leave,retirement,,
birth,promotion,,
birth,transfer,,
birth,leave,,
birth,retirement,,
