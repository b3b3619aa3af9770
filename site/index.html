<!doctype html>
<html lang="en">
<head>
  <meta charset="utf-8">
  <meta name="viewport" content="width=device-width, initial-scale=1">
  <title>The Ruffled Sea Slug</title>
  <meta name="description" content="Stroke a swimming sea slug, and watch nerve signals travel round its frilled edge.">
  <meta name="theme-color" content="#04161f">
  %SCRIPTS%
  %STYLES%
</head>
<body></body>
</html>
