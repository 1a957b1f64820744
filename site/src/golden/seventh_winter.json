{"garden":{"seed":7},"untended":{"branches":[{"wood":"plain","is_tied":false,"has_starved":false},{"wood":"plain","is_tied":false,"has_starved":false},{"wood":"plain","is_tied":false,"has_starved":false},{"wood":"plain","is_tied":false,"has_starved":false},{"wood":"harlequin","is_tied":false,"has_starved":false},{"wood":"plain","is_tied":false,"has_starved":false},{"wood":"plain","is_tied":false,"has_starved":false},{"wood":"satchel","is_tied":false,"has_starved":false},{"wood":"plain","is_tied":false,"has_starved":false},{"wood":"plain","is_tied":false,"has_starved":false},null,null,{"wood":"bellringer","is_tied":false,"has_starved":false},{"wood":"foxcoat","is_tied":true,"has_starved":false},{"wood":"thunderhead","is_tied":false,"has_starved":false},{"wood":"lamplighter","is_tied":true,"has_starved":false},{"wood":"dormouse","is_tied":false,"has_starved":false},{"wood":"satchel","is_tied":true,"has_starved":false},{"wood":"ladybird","is_tied":true,"has_starved":false},{"wood":"hoarfrost","bridge":"foxcoat","is_tied":false,"has_starved":false},{"wood":"rosewater","bridge":"harlequin","is_tied":false,"has_starved":false},{"wood":"plain","is_tied":false,"has_starved":false},null,null,null,null,{"wood":"bellringer","is_tied":true,"has_starved":false},{"wood":"inkwell","bridge":"lamplighter","is_tied":false,"has_starved":false},null,null,{"wood":"moonglass","bridge":"satchel","is_tied":false,"has_starved":false},{"wood":"thunderhead","is_tied":true,"has_starved":false},null,null,null,null,null,null,null,null,null,null,null,null,null,null]},"days":[],"album":[{"tree":{"branches":[{"wood":"plain","is_tied":false,"has_starved":false},{"wood":"plain","is_tied":false,"has_starved":false},{"wood":"plain","is_tied":false,"has_starved":false},{"wood":"plain","is_tied":false,"has_starved":false},{"wood":"harlequin","is_tied":false,"has_starved":false},{"wood":"plain","is_tied":false,"has_starved":false},{"wood":"plain","is_tied":false,"has_starved":false},{"wood":"satchel","is_tied":false,"has_starved":false},{"wood":"plain","is_tied":false,"has_starved":false},{"wood":"plain","is_tied":false,"has_starved":false},null,null,{"wood":"plain","is_tied":false,"has_starved":false},{"wood":"plain","is_tied":false,"has_starved":false},{"wood":"plain","is_tied":false,"has_starved":false},{"wood":"plain","is_tied":false,"has_starved":false},null,null,{"wood":"ladybird","is_tied":false,"has_starved":false},{"wood":"plain","is_tied":true,"has_starved":false},{"wood":"plain","is_tied":false,"has_starved":false},{"wood":"plain","is_tied":false,"has_starved":false},null,null,null,null,null,null,null,null,null,null,null,null,null,null,null,null,null,null,null,null,null,null,null,null]},"from_roots":80},{"tree":{"branches":[{"wood":"plain","is_tied":false,"has_starved":false},{"wood":"plain","is_tied":false,"has_starved":false},{"wood":"plain","is_tied":false,"has_starved":false},{"wood":"plain","is_tied":false,"has_starved":false},{"wood":"harlequin","is_tied":false,"has_starved":false},{"wood":"plain","is_tied":false,"has_starved":false},{"wood":"plain","is_tied":false,"has_starved":false},{"wood":"satchel","is_tied":false,"has_starved":false},{"wood":"plain","is_tied":false,"has_starved":false},{"wood":"plain","is_tied":false,"has_starved":false},null,null,{"wood":"bellringer","is_tied":false,"has_starved":false},{"wood":"plain","is_tied":false,"has_starved":false},{"wood":"plain","is_tied":false,"has_starved":false},{"wood":"plain","is_tied":false,"has_starved":false},{"wood":"moonglass","is_tied":false,"has_starved":false},{"wood":"satchel","is_tied":true,"has_starved":false},{"wood":"ladybird","is_tied":false,"has_starved":false},{"wood":"plain","is_tied":true,"has_starved":false},{"wood":"plain","is_tied":false,"has_starved":false},{"wood":"plain","is_tied":false,"has_starved":false},null,null,null,null,null,null,null,null,null,null,null,null,null,null,null,null,null,null,null,null,null,null,null,null]},"from_roots":92},{"tree":{"branches":[{"wood":"plain","is_tied":false,"has_starved":false},{"wood":"plain","is_tied":false,"has_starved":false},{"wood":"plain","is_tied":false,"has_starved":false},{"wood":"plain","is_tied":false,"has_starved":false},{"wood":"harlequin","is_tied":false,"has_starved":false},{"wood":"plain","is_tied":false,"has_starved":false},{"wood":"plain","is_tied":false,"has_starved":false},{"wood":"satchel","is_tied":false,"has_starved":false},{"wood":"plain","is_tied":false,"has_starved":false},{"wood":"plain","is_tied":false,"has_starved":false},null,null,{"wood":"bellringer","is_tied":false,"has_starved":false},{"wood":"foxcoat","is_tied":false,"has_starved":false},{"wood":"plain","is_tied":false,"has_starved":false},{"wood":"plain","is_tied":false,"has_starved":false},{"wood":"moonglass","is_tied":false,"has_starved":false},{"wood":"satchel","is_tied":true,"has_starved":false},{"wood":"ladybird","is_tied":true,"has_starved":false},{"wood":"hoarfrost","bridge":"foxcoat","is_tied":false,"has_starved":false},{"wood":"plain","is_tied":false,"has_starved":false},{"wood":"plain","is_tied":false,"has_starved":false},null,null,null,null,null,null,null,null,null,null,{"wood":"plain","is_tied":false,"has_starved":false},{"wood":"plain","is_tied":false,"has_starved":false},null,null,null,null,null,null,null,null,null,null,null,null]},"from_roots":104},{"tree":{"branches":[{"wood":"plain","is_tied":false,"has_starved":false},{"wood":"plain","is_tied":false,"has_starved":false},{"wood":"plain","is_tied":false,"has_starved":false},{"wood":"plain","is_tied":false,"has_starved":false},{"wood":"harlequin","is_tied":false,"has_starved":false},{"wood":"plain","is_tied":false,"has_starved":false},{"wood":"plain","is_tied":false,"has_starved":false},{"wood":"satchel","is_tied":false,"has_starved":false},{"wood":"plain","is_tied":false,"has_starved":false},{"wood":"plain","is_tied":false,"has_starved":false},null,null,{"wood":"bellringer","is_tied":false,"has_starved":false},{"wood":"foxcoat","is_tied":false,"has_starved":false},{"wood":"thunderhead","is_tied":false,"has_starved":false},{"wood":"plain","is_tied":false,"has_starved":false},{"wood":"moonglass","is_tied":false,"has_starved":false},{"wood":"satchel","is_tied":true,"has_starved":false},{"wood":"ladybird","is_tied":true,"has_starved":false},{"wood":"hoarfrost","bridge":"foxcoat","is_tied":false,"has_starved":false},{"wood":"rosewater","bridge":"harlequin","is_tied":false,"has_starved":false},{"wood":"moonglass","bridge":"satchel","is_tied":false,"has_starved":false},null,null,null,null,null,null,null,null,null,null,{"wood":"plain","is_tied":false,"has_starved":false},{"wood":"plain","is_tied":false,"has_starved":false},null,null,null,null,null,null,null,null,null,null,null,null]},"from_roots":124},{"tree":{"branches":[{"wood":"plain","is_tied":false,"has_starved":false},{"wood":"plain","is_tied":false,"has_starved":false},{"wood":"plain","is_tied":false,"has_starved":false},{"wood":"plain","is_tied":false,"has_starved":false},{"wood":"harlequin","is_tied":false,"has_starved":false},{"wood":"plain","is_tied":false,"has_starved":false},{"wood":"plain","is_tied":false,"has_starved":false},{"wood":"satchel","is_tied":false,"has_starved":false},{"wood":"plain","is_tied":false,"has_starved":false},{"wood":"plain","is_tied":false,"has_starved":false},null,null,{"wood":"bellringer","is_tied":false,"has_starved":false},{"wood":"foxcoat","is_tied":false,"has_starved":false},{"wood":"thunderhead","is_tied":false,"has_starved":false},{"wood":"lamplighter","is_tied":false,"has_starved":false},{"wood":"dormouse","is_tied":false,"has_starved":false},{"wood":"satchel","is_tied":true,"has_starved":false},{"wood":"ladybird","is_tied":true,"has_starved":false},{"wood":"hoarfrost","bridge":"foxcoat","is_tied":false,"has_starved":false},{"wood":"rosewater","bridge":"harlequin","is_tied":false,"has_starved":false},{"wood":"moonglass","bridge":"satchel","is_tied":false,"has_starved":true},null,null,null,null,{"wood":"bellringer","is_tied":true,"has_starved":false},{"wood":"inkwell","bridge":"lamplighter","is_tied":false,"has_starved":false},null,null,{"wood":"thunderhead","is_tied":false,"has_starved":false},{"wood":"thunderhead","is_tied":false,"has_starved":false},null,null,null,null,null,null,null,null,null,null,null,null,null,null]},"from_roots":136},{"tree":{"branches":[{"wood":"plain","is_tied":false,"has_starved":false},{"wood":"plain","is_tied":false,"has_starved":false},{"wood":"plain","is_tied":false,"has_starved":false},{"wood":"plain","is_tied":false,"has_starved":false},{"wood":"harlequin","is_tied":false,"has_starved":false},{"wood":"plain","is_tied":false,"has_starved":false},{"wood":"plain","is_tied":false,"has_starved":false},{"wood":"satchel","is_tied":false,"has_starved":false},{"wood":"plain","is_tied":false,"has_starved":false},{"wood":"plain","is_tied":false,"has_starved":false},null,null,{"wood":"bellringer","is_tied":false,"has_starved":false},{"wood":"foxcoat","is_tied":true,"has_starved":false},{"wood":"thunderhead","is_tied":false,"has_starved":false},{"wood":"lamplighter","is_tied":true,"has_starved":false},{"wood":"dormouse","is_tied":false,"has_starved":false},{"wood":"satchel","is_tied":true,"has_starved":false},{"wood":"ladybird","is_tied":true,"has_starved":false},{"wood":"hoarfrost","bridge":"foxcoat","is_tied":false,"has_starved":false},{"wood":"rosewater","bridge":"harlequin","is_tied":false,"has_starved":false},null,null,null,null,null,{"wood":"bellringer","is_tied":true,"has_starved":false},{"wood":"inkwell","bridge":"lamplighter","is_tied":false,"has_starved":false},null,null,{"wood":"moonglass","bridge":"satchel","is_tied":false,"has_starved":false},{"wood":"thunderhead","is_tied":true,"has_starved":false},null,null,null,null,null,null,null,null,null,null,null,null,null,null]},"from_roots":132}],"is_winter":true}
