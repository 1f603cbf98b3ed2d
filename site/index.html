<!doctype html>
<html lang="en">
<head>
  <meta charset="utf-8">
  <meta name="viewport" content="width=device-width, initial-scale=1">
  <meta name="description" content="A puzzle of soap films. Pop one, and watch the bubbles trade air.">
  <meta name="theme-color" content="#090c1d">
  <link rel="icon" href="/icon.svg">
  <title>Foam in a Wire Frame</title>
  %SCRIPTS%
  %STYLES%
</head>
<body></body>
</html>
