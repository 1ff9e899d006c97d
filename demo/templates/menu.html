<a href="/menu?city={{city}}" title="{{dish}}">Menu</a>
{{>fee.html}}
