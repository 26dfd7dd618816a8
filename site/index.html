<!doctype html>
<html lang="en">
<head>
  <meta charset="utf-8">
  <meta name="viewport" content="width=device-width, initial-scale=1">
  <title>Elephants Around the Corner</title>
  <meta name="description" content="Fit a block printer's border around a tablecloth, without making a two-headed elephant.">
  %SCRIPTS%
  %STYLES%
</head>
<body></body>
</html>
