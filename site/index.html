<!doctype html>
<html lang="en">
<head>
  <meta charset="utf-8">
  <meta name="viewport" content="width=device-width, initial-scale=1">
  <title>From Expression to Tree</title>
  <meta name="description" content="Watch the shunting-yard method turn an expression into a tree, and change the priorities that shape it.">
  %SCRIPTS%
  %STYLES%
</head>
<body></body>
</html>
