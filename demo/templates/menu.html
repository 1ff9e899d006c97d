<a href="/menu?city={{city}}" title="{{dish}}">Menu</a>
{{*courses}}<h2>{{course}}</h2>
<p>{{*dishes}}{{name}}{{,}}, {{:}}Coming soon{{/}}</p>
{{/}}{{>fee.html}}
