{"garden":{"seed":2},"untended":{"branches":[{"wood":"plain","is_tied":false,"has_starved":false},{"wood":"plain","is_tied":false,"has_starved":false},{"wood":"plain","is_tied":false,"has_starved":false},{"wood":"plain","is_tied":false,"has_starved":false},{"wood":"plain","is_tied":false,"has_starved":false},{"wood":"harlequin","is_tied":false,"has_starved":false},{"wood":"plain","is_tied":false,"has_starved":false},{"wood":"foxcoat","is_tied":false,"has_starved":false},{"wood":"plain","is_tied":false,"has_starved":false},{"wood":"plain","is_tied":false,"has_starved":false},{"wood":"plain","is_tied":false,"has_starved":false},{"wood":"plain","is_tied":false,"has_starved":false},{"wood":"harlequin","is_tied":false,"has_starved":false},{"wood":"harlequin","is_tied":false,"has_starved":false},{"wood":"hoarfrost","bridge":"dormouse","is_tied":false,"has_starved":false},{"wood":"ladybird","is_tied":false,"has_starved":false},null,null,{"wood":"ladybird","is_tied":true,"has_starved":false},{"wood":"dormouse","is_tied":false,"has_starved":false},{"wood":"plain","is_tied":false,"has_starved":false},{"wood":"plain","is_tied":false,"has_starved":false},null,null,null,null,null,null,null,null,null,null,null,null,null,null,null,null,null,null,null,null,null,null,null,null]},"days":[{"job":{"graft":[11,"lamplighter",null]},"tree":{"branches":[{"wood":"plain","is_tied":false,"has_starved":false},{"wood":"plain","is_tied":false,"has_starved":false},{"wood":"plain","is_tied":false,"has_starved":false},{"wood":"plain","is_tied":false,"has_starved":false},{"wood":"plain","is_tied":false,"has_starved":false},{"wood":"harlequin","is_tied":false,"has_starved":false},{"wood":"plain","is_tied":false,"has_starved":false},{"wood":"foxcoat","is_tied":false,"has_starved":false},{"wood":"plain","is_tied":false,"has_starved":false},{"wood":"plain","is_tied":false,"has_starved":false},{"wood":"plain","is_tied":false,"has_starved":false},{"wood":"lamplighter","is_tied":false,"has_starved":false},{"wood":"harlequin","is_tied":false,"has_starved":false},{"wood":"harlequin","is_tied":false,"has_starved":false},{"wood":"hoarfrost","bridge":"dormouse","is_tied":false,"has_starved":false},{"wood":"ladybird","is_tied":false,"has_starved":false},null,null,{"wood":"ladybird","is_tied":true,"has_starved":false},{"wood":"dormouse","is_tied":false,"has_starved":false},{"wood":"plain","is_tied":false,"has_starved":false},{"wood":"plain","is_tied":false,"has_starved":false},null,null,null,null,null,null,null,null,null,null,null,null,null,null,null,null,null,null,null,null,null,null,null,null]}},{"job":{"graft":[15,"moonglass","foxcoat"]},"tree":{"branches":[{"wood":"plain","is_tied":false,"has_starved":false},{"wood":"plain","is_tied":false,"has_starved":false},{"wood":"plain","is_tied":false,"has_starved":false},{"wood":"plain","is_tied":false,"has_starved":false},{"wood":"plain","is_tied":false,"has_starved":false},{"wood":"harlequin","is_tied":false,"has_starved":false},{"wood":"plain","is_tied":false,"has_starved":false},{"wood":"foxcoat","is_tied":false,"has_starved":false},{"wood":"plain","is_tied":false,"has_starved":false},{"wood":"plain","is_tied":false,"has_starved":false},{"wood":"plain","is_tied":false,"has_starved":false},{"wood":"lamplighter","is_tied":false,"has_starved":false},{"wood":"harlequin","is_tied":false,"has_starved":false},{"wood":"harlequin","is_tied":false,"has_starved":false},{"wood":"hoarfrost","bridge":"dormouse","is_tied":false,"has_starved":false},{"wood":"moonglass","bridge":"foxcoat","is_tied":false,"has_starved":false},null,null,{"wood":"ladybird","is_tied":true,"has_starved":false},{"wood":"dormouse","is_tied":false,"has_starved":false},{"wood":"plain","is_tied":false,"has_starved":false},{"wood":"plain","is_tied":false,"has_starved":false},null,null,null,null,null,null,null,null,null,null,null,null,null,null,null,null,null,null,null,null,null,null,null,null]}}],"album":[{"tree":{"branches":[{"wood":"plain","is_tied":false,"has_starved":false},{"wood":"plain","is_tied":false,"has_starved":false},{"wood":"plain","is_tied":false,"has_starved":false},{"wood":"plain","is_tied":false,"has_starved":false},{"wood":"plain","is_tied":false,"has_starved":false},{"wood":"harlequin","is_tied":false,"has_starved":false},{"wood":"plain","is_tied":false,"has_starved":false},{"wood":"foxcoat","is_tied":false,"has_starved":false},{"wood":"plain","is_tied":false,"has_starved":false},{"wood":"plain","is_tied":false,"has_starved":false},{"wood":"plain","is_tied":false,"has_starved":false},{"wood":"plain","is_tied":false,"has_starved":false},null,null,{"wood":"plain","is_tied":false,"has_starved":false},{"wood":"plain","is_tied":false,"has_starved":false},null,null,{"wood":"ladybird","is_tied":false,"has_starved":false},{"wood":"plain","is_tied":true,"has_starved":false},{"wood":"plain","is_tied":false,"has_starved":false},{"wood":"plain","is_tied":false,"has_starved":false},null,null,null,null,null,null,null,null,null,null,null,null,null,null,null,null,null,null,null,null,null,null,null,null]},"from_roots":80},{"tree":{"branches":[{"wood":"plain","is_tied":false,"has_starved":false},{"wood":"plain","is_tied":false,"has_starved":false},{"wood":"plain","is_tied":false,"has_starved":false},{"wood":"plain","is_tied":false,"has_starved":false},{"wood":"plain","is_tied":false,"has_starved":false},{"wood":"harlequin","is_tied":false,"has_starved":false},{"wood":"plain","is_tied":false,"has_starved":false},{"wood":"foxcoat","is_tied":false,"has_starved":false},{"wood":"plain","is_tied":false,"has_starved":false},{"wood":"plain","is_tied":false,"has_starved":false},{"wood":"plain","is_tied":false,"has_starved":false},{"wood":"plain","is_tied":false,"has_starved":false},{"wood":"harlequin","is_tied":false,"has_starved":false},{"wood":"harlequin","is_tied":false,"has_starved":false},{"wood":"hoarfrost","bridge":"dormouse","is_tied":false,"has_starved":false},{"wood":"ladybird","is_tied":false,"has_starved":false},null,null,{"wood":"ladybird","is_tied":true,"has_starved":false},{"wood":"dormouse","is_tied":false,"has_starved":false},{"wood":"plain","is_tied":false,"has_starved":false},{"wood":"plain","is_tied":false,"has_starved":false},null,null,null,null,null,null,null,null,null,null,null,null,null,null,null,null,null,null,null,null,null,null,null,null]},"from_roots":84}],"is_winter":true}
